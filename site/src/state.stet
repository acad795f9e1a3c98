// The logbook that the page is showing, and the ways to change it.
import json { Json }
import storage
import extra/undo { History }
import ./example
import ./rules/logbook { Logbook }
import ./wall_clock

const storage_key = "flexible-hours"

data Saved is Json { log: Logbook? = none }

var history = History<Logbook>.new(max_steps: 50)

// This area outlasts a browser that crashes. After another tab has saved, an undo would erase that
// tab's work, so the history is dropped.
live saved = storage.slot(storage_key, Saved {}, area: :unsent, on.outside_change: @history.clear())

// While the example is open it takes every change, so nothing is saved.
var example_log: Logbook? = none

// It's none until she has set up her contract.
pub live log = if @is_example { @example_log } else { @saved.value.log }
pub live is_example = @example_log is not none
pub live has_own_log = @saved.value.log is not none
pub live is_unreadable = @saved.is_unreadable
pub live can_undo = @history.can_undo()
pub live can_redo = @history.can_redo()

// Another tab has erased the log, and this one hadn't yet heard.
pub data Erased {}

// Every change that can be undone is made here. It returns the change's result.
pub fn change<R: Owned, E>(make_change: pure fn(edit Logbook) -> R fails E) -> ignorable R
    fails E | Erased {
  catch_up()
  before = @log else fail Erased {}
  outcome = apply(make_change) else fail Erased {}
  if @log != before { @history.record(before) }
  outcome
}

pub fn undo_change() {
  catch_up()
  var earlier = copy @log else return
  if @history.undo(edit earlier) { apply(log => log = copy earlier) }
}

pub fn redo_change() {
  catch_up()
  var later = copy @log else return
  if @history.redo(edit later) { apply(log => log = copy later) }
}

// A tab that the browser put to sleep hasn't heard of what other tabs saved meanwhile.
fn catch_up() { @saved.read_again() }

fn apply<R: Owned, E>(make_change: pure fn(edit Logbook) -> R fails E) -> ignorable R? fails E {
  if edit @example_log is some(log) {
    make_change(edit log)
  } else {
    @saved.change(it => if edit it.log is some(log) { some(make_change(edit log)) } else { none })
  }
}

// Returns false if there's a log already, even one that this tab hadn't yet heard of.
pub fn start_log(first: Logbook) -> ignorable Bool {
  @saved.change(it => {
    is_first = it.log is none
    if is_first { it.log = copy first }
    is_first
  })
}

// Another tab may have erased the log that this was to replace.
pub fn replace_log(backup: Logbook) {
  change(log => log = copy backup) catch Erased(_) { start_log(backup) }
}

pub fn erase() {
  @saved.set(Saved {})
  @history.clear()

  // The slot sets aside any text that it couldn't read in full, and may have done so just now.
  for key in Storage.keys(:unsent) {
    if key.starts_with("{storage_key}.") { _ = Storage.set(:unsent, key, none) }
  }
}

pub fn saved_text() -> Text { Storage.get(:unsent, storage_key) else "" }

pub fn open_example() {
  @example_log = example.logbook_as_of(wall_clock.today, wall_clock.now)
}

pub fn close_example() {
  @example_log = none
  @history.clear()
}
