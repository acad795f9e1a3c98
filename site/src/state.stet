// The logbook that the page is showing, and the ways to change it.
import json { Json }
import storage
import ./example
import ./rules/logbook { Logbook }
import ./wall_clock

data Saved is Json { log: Logbook? = none }

// This area outlasts a browser that crashes.
live saved = storage.slot("flexible-hours", Saved {}, area: :unsent)

// While the example is open it takes every change, so nothing is saved.
var example_log: Logbook? = none

// It's none until she has set up her contract.
pub live log = if @is_example { @example_log } else { @saved.value.log }
pub live is_example = @example_log is not none

pub fn change<E>(make_change: pure fn(edit Logbook) fails E) fails E {
  if edit @example_log is some(book) {
    make_change(edit book)
  } else {
    @saved.change(it => if edit it.log is some(book) { make_change(edit book) })
  }
}

pub fn replace_log(take replacement: Logbook) { @saved.set(Saved { log: replacement }) }

pub fn open_example() {
  @example_log = example.logbook_as_of(wall_clock.today, wall_clock.now)
}

pub fn close_example() { @example_log = none }
