// Helpers for the tests of today's fields and buttons.
import test_tabs { BrowserTab, css }
import ../pages { open_at, shown, stored_log }
import ../rules/entry { Entry }
import ../rules/fixtures { at, full_time_from, march }
import ../rules/shift { Shift }

pub const at_work = "Take a break | Stop now"
pub const on_break = "Back to work | Call it a day"

// It's 2 March, which has `entry`.
pub fn open_day(entry: Entry, digits: Int, opening: i16 = 0) -> BrowserTab {
  var log = full_time_from(march(2), opening: opening)
  log.write(march(2), entry)
  open_at(march(2), at(digits), log)
}

pub fn saved_times(tab: BrowserTab) -> Shift? { stored_log(tab)?.entry_on(march(2)).shift }

pub fn type_and_tab(tab: BrowserTab, label: Str, text: Str) {
  tab.type(label, text)
  tab.press("tab")
}

pub fn times(tab: BrowserTab) -> List<Text> {
  ["Started", "Lunch from", "Lunch to", "Stopped"].map(label => tab.value(label))
}

pub fn every_field(tab: BrowserTab) -> List<Text> {
  count = tab.count(css(".times input"))
  List.filled_by(count, i => tab.value(css(".times label:nth-of-type({i + 1}) input")))
}

pub fn buttons(tab: BrowserTab) -> Text { shown(tab, "#today header button:enabled") }

// Types a time and leaves its field by `key`. That saves it, and mustn't move what she clicks next.
pub fn expect_no_field_moves(tab: BrowserTab, label: Str, text: Str, key: Str) {
  before = tab.bounding_box("Add a break").y
  tab.type(label, text)
  tab.press(key)
  expect (tab.bounding_box("Add a break").y - before).abs() < 1.0
}
