// The logbook that the page is showing, and the one way to change it.
import json { Json }
import storage
import ./rules/logbook { Logbook }

data Saved is Json { log: Logbook? = none }

// This area outlasts a browser that crashes.
live saved = storage.slot("flexible-hours", Saved {}, area: :unsent)

// It's none until she has set up her contract.
pub live log = @saved.value.log

pub fn replace_log(take replacement: Logbook) { @saved.set(Saved { log: replacement }) }

pub fn change<E>(make_change: pure fn(edit Logbook) fails E) fails E {
  @saved.change(it => if edit it.log is some(book) { make_change(edit book) })
}
