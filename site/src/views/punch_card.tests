import test_tabs { BrowserTab, css, open_blank_tab, open_tab, wait }
import time { Date }
import ../pages { balance, erase_unheard, open_at, open_with, shown, store_log, stored_log, tile }
import ../rules/entry { Entry }
import ../rules/fixtures { at, finished, full_time_from, march, running, worked }
import ../rules/minutes { clock }
import ../rules/shift { Shift }

with test_tabs

fn times(tab: BrowserTab) -> List<Text> {
  ["Started", "Lunch from", "Lunch to", "Stopped"].map(label => tab.value(label))
}

fn every_field(tab: BrowserTab) -> List<Text> {
  count = tab.count(css(".times input"))
  List.filled_by(count, i => tab.value(css(".times label:nth-of-type({i + 1}) input")))
}

test "the buttons stamp a whole day" {
  tab = open_with(full_time_from(march(1)))
  tab.click("Start now")
  wait(3h)
  tab.click("Take a break")
  wait(20m)
  tab.click("Back to work")
  wait(5h + 25m)
  tab.click("Stop now")
  expect times(tab) == ["09:00", "12:00", "12:20", "17:45"]
  expect balance(tab) == "+15m"
}

test "typed times are tidied and saved, but not while they're half filled" {
  tab = open_with(full_time_from(march(1)))
  tab.type("Started", "730")
  tab.type("Lunch from", "12")
  tab.type("Stopped", "5")
  tab.press("enter")
  expect shown(tab, ".unsaved") == "Not saved yet. Type when the break from 12:00 ended."
  expect balance(tab) == "0h"
  tab.type("Lunch to", "1")
  tab.press("enter")
  expect shown(tab, ".unsaved") == ""
  tab.reload()
  expect times(tab) == ["07:30", "12:00", "13:00", "17:00"]
  expect buttons(tab) == "Take a break | Stop now"
  wait(8h)
  expect balance(tab) == "+30m"
}

test "the clock's ticks leave a half-typed time alone" {
  tab = open_with(full_time_from(march(1)))
  tab.click("Start now")
  tab.type("Lunch from", "12:")
  wait(2m)
  expect tab.value("Lunch from") == "12:"
}

test "two tabs stamp the same day" {
  (first, second) = (open_with(full_time_from(march(1))), open_tab("/"))
  first.click("Start now")
  wait(1h)
  second.click("Take a break")
  wait(10m)
  first.click("Back to work")
  expect times(first) == ["09:00", "10:00", "10:10", ""] and times(second) == times(first)
}

test "the day and the time are those of her own zone, and midnight begins a new card" {
  tab = open_blank_tab()
  tab.set_time_zone("Pacific/Honolulu")
  tab.visit("/")
  tab.click("Start my log")
  tab.click("Start now")
  expect shown(tab, "#today h2") == "Today, Sunday 28 February" and tab.value("Started") == "23:00"
  wait(1h)
  expect shown(tab, "#today h2") == "Today, Monday 1 March" and tab.value("Started") == ""
}

test "a stop before a lunch that's typed ahead isn't moved to the night" {
  tab = open_with(full_time_from(march(1)))
  for (label, text) in [("Started", "7"), ("Lunch from", "12"), ("Lunch to", "12:30")] {
    tab.type(label, text)
  }

  tab.type("Stopped", each("11:00", "11"))
  tab.press("enter")
  expect balance(tab) == "0h"
  expect shown(tab, ".unsaved") == "Not saved yet. A break ends after the stop at 11:00."
  for label in ["Lunch from", "Lunch to"] { tab.type(label, "") }
  tab.press("enter")
  tab.reload()
  expect times(tab) == ["07:00", "", "", "11:00"]
}

test "times that can't be saved yet are still there after a look at History" {
  tab = open_with(full_time_from(march(1)))
  tab.type("Stopped", "17")
  for screen in ["History", "Overview"] { tab.click(screen) }
  expect times(tab) == ["", "", "", "17"]
  expect shown(tab, ".unsaved") == "Not saved yet. Type when you started."
}

test "the browser asks before a reload takes a time that's still in its field" {
  tab = open_with(full_time_from(march(1)))
  tab.click("Start now")
  tab.type("Stopped", "17")
  tab.reload()
  expect tab.browser_messages() == ["Leave site?"]
}

type Detour = history | settings | note_for_today | booking | undone_booking | other_window

fn Detour.make(self, tab: BrowserTab) {
  match self {
    :history => for button in ["History", "Overview"] { tab.click(button) }
    :settings => for button in ["Settings", "Save starting point", "Overview"] { tab.click(button) }
    :note_for_today => {
      tab.click(css(tile(march(1))))
      tab.type("Note", "At home")
      tab.click("Save")
    }
    :booking => tab.click("Book it")
    :undone_booking => for button in ["Book it", "Undo"] { tab.click(button) }
    :other_window => {
      tab.hide()
      wait(10m)
      tab.show()
    }
  }
}

test "whatever is typed outlasts any detour, and leaving asks just when it would be lost" {
  set_time_limit(120s)
  tab = open_with(full_time_from(march(1), opening: 700))
  (label, text) = each(("Started", "8"), ("Started", "8:"), ("Lunch to", "13"), ("Stopped", "17"))
  tab.type(label, text)
  tab.press("enter")
  typed = times(tab)
  each(Detour.all).make(tab)
  expect times(tab) == typed
  tab.reload()
  expect tab.browser_messages().is_empty() == (times(tab) == typed)
}

test "times that weren't saved don't follow her to another log or another day" {
  tab = open_tab("/")
  tab.click("Try this example")
  tab.type("Stopped", "soon")
  for button in ["Leave the example", "Start my log"] { tab.click(button) }
  expect tab.value("Stopped") == ""
  tab.type("Stopped", "17")
  for button in ["Settings", "Erase everything", "Erase", "Start my log"] { tab.click(button) }
  expect tab.value("Stopped") == ""
  tab.type("Stopped", "17")
  wait(15h)
  expect tab.value("Stopped") == ""
}

test "she's told when a button, Undo or midnight drops her typing, and only then" {
  tab = open_with(full_time_from(march(1)))
  type_and_tab(tab, "Started", "8")
  is_typing = each(false, true)
  if is_typing { type_and_tab(tab, "Lunch to", "13") }
  cause = each("Take a break", "Undo", "midnight")
  if cause == "midnight" { wait(15h) } else { tab.click(cause) }
  expect tab.value("Lunch to") == ""
  expect shown(tab, ".toast").contains("the times that you were typing weren’t saved") == is_typing
}

test "once she's told that her typing was refused, she isn't told again as it's dropped" {
  var log = full_time_from(march(1))
  tab = open_with(log)
  log.write(march(1), Entry { note: "At home" })
  store_log(tab, log, is_heard: false)
  type_and_tab(tab, "Started", "8")
  refusal = "Another tab has changed today. What you typed wasn’t saved. ×"
  expect shown(tab, ".toast") == refusal and tab.value("Started") == "8"
  tab.click("Start now")
  expect shown(tab, ".toast") == refusal and tab.value("Started") == "09:00"
}

test "a stamp in a log that another tab has erased just leads to the first screen" {
  tab = open_with(full_time_from(march(1)))
  erase_unheard(tab)
  tab.click("Start now")
  expect tab.is_visible("Start my log") and stored_log(tab) is none and shown(tab, ".toast") == ""
}

test "a break that she has added stays while she fills in the one before it" {
  tab = open_with(full_time_from(march(1)))
  for button in ["Start now", "Add a break"] { tab.click(button) }
  tab.type("Break 1 from", "10")
  tab.press("tab")
  expect tab.is_visible("Break 2 from")
}

test "a day with any number of breaks can be laid out first, and then typed straight through" {
  tab = open_with(full_time_from(march(1)))
  breaks = each(1..=4)
  for _ in 1..breaks { tab.click("Add a break") }
  meant = List.filled_by(2 * breaks + 2, i => "{10 + i}:00")
  tab.focus("Started")
  for text in meant {
    tab.type(css("input:focus"), text)
    tab.press("tab")
  }

  tab.reload()
  expect every_field(tab) == meant
}

fn open_day(entry: Entry, digits: Int, opening: i16 = 0) -> BrowserTab {
  var log = full_time_from(march(2), opening: opening)
  log.write(march(2), entry)
  open_at(march(2), at(digits), log)
}

fn buttons(tab: BrowserTab) -> Text { shown(tab, "#today header button:enabled") }

test "stopping before a planned stop drops it, and one Undo brings it back" {
  tab = open_day(worked([800, 1200, 1230, 1730]), 1700, opening: 600)
  tab.click("Stop now")
  expect shown(tab, ".toast").starts_with("Dropped 17:30, which you had typed ahead.")
  expect shown(tab, ".headline") == "Done for today: +30m" and balance(tab) == "+10h 30m"
  tab.click("Undo")
  expect times(tab) == ["08:00", "12:00", "12:30", "17:30"] and balance(tab) == "+10h"
  expect shown(tab, ".plan").contains("17:30") and tab.is_disabled("Undo")
}

test "she can stop at the end of a half day, though lunch is typed ahead" {
  tab = open_day(Entry { afternoon: :leave, shift: running([700, 1200, 1230]) }, 1100)
  expect shown(tab, ".headline") == "You can go home now"
  tab.click("Stop now")
  expect shown(tab, ".toast").starts_with("Dropped 12:00 and 12:30, which")
  expect times(tab) == ["07:00", "", "", "11:00"]
  expect shown(tab, ".headline") == "Done for today: 0h"
}

test "a lunch whose end is typed ahead can end early, or end the day" {
  tab = open_day(Entry { shift: running([800, 1200, 1230]) }, 1220)
  expect buttons(tab) == "Back to work | Call it a day"
  tab.click("Back to work")
  expect times(tab) == ["08:00", "12:00", "12:20", ""]
  expect shown(tab, ".headline") == "You can go home at 16:30"
  expect shown(tab, ".verdict p").contains("allows for 10m of required break")
  for button in ["Undo", "Call it a day"] { tab.click(button) }
  expect times(tab) == ["08:00", "", "", "12:00"]
  expect shown(tab, ".headline") == "Done for today: −4h"
}

test "starting before a start that's typed ahead leaves just the new start" {
  tab = open_day(Entry { shift: running([800, 1200, 1230]) }, 750)
  expect buttons(tab) == "Start now"
  tab.click("Start now")
  expect shown(tab, ".toast").starts_with("Dropped 08:00, 12:00 and 12:30, which")
  expect times(tab) == ["07:50", "", "", ""]
}

const at_work = "Take a break | Stop now"
const on_break = "Back to work | Call it a day"

table buttons_after(label: Str) -> Str {
  "Take a break"                => on_break
  "Stop now" or "Call it a day" => "Start again"
  else                          => at_work
}

test "around each typed time, the buttons suit the minute, work, and name what they drop" {
  set_time_limit(120s)
  typed = [800, 810, 820, 830][..each(1..=4)]
  tab = open_day(if typed.size == 4 { worked(typed) } else { Entry { shift: running(typed) } }, 758)
  before = every_field(tab)
  var now = 758
  for later in [759, 800, 809, 810, 819, 820, 829, 830, 831] {
    wait(1m * (at(later) - at(now)))
    now = later
    passed = typed.count(time => time <= now)
    expected = ["Start now", at_work, on_break, at_work, "Start again"][passed]
    expect buttons(tab) == expected
    for label in expected.split_text(" | ") {
      tab.press_in(label, "enter")
      expect buttons(tab) == buttons_after(label)
      for i, time in typed {
        expect shown(tab, ".toast").contains(before[i]) == (time > now)
        if time != now { expect every_field(tab).has(before[i]) == (time < now) }
      }

      tab.click("Undo")
      expect every_field(tab) == before and tab.is_disabled("Undo")
    }
  }
}

fn type_and_tab(tab: BrowserTab, label: Str, text: Str) {
  tab.type(label, text)
  tab.press("tab")
}

test "a break that's typed below an empty row is saved whole, and so is a later one above it" {
  tab = open_day(Entry { shift: running([800]) }, 1020)
  tab.click("Add a break")
  type_and_tab(tab, "Break 2 from", "10:00")
  type_and_tab(tab, css("input:focus"), "10:15")
  expect every_field(tab) == ["08:00", "", "", "10:00", "10:15", ""]
  expect saved_times(tab) == running([800, 1000, 1015]) and buttons(tab) == at_work
  expect shown(tab, ".headline") == "You can go home at 16:30"
  wait(2h + 40m)
  type_and_tab(tab, "Break 1 from", "12:00")
  type_and_tab(tab, css("input:focus"), "12:30")
  expect every_field(tab) == ["08:00", "12:00", "12:30", "10:00", "10:15", ""]
  expect saved_times(tab) == running([800, 1000, 1015, 1200, 1230])
  expect shown(tab, ".headline") == "You can go home at 16:45"
}

fn saved_times(tab: BrowserTab) -> Shift? { stored_log(tab)?.entry_on(march(2)).shift }

test "in whatever order she fills and clears the rows, no time moves, and the day is saved" {
  rows = each([0, 1, 2], [0, 2, 1], [1, 0, 2], [1, 2, 0], [2, 0, 1], [2, 1, 0])
  sides = each([1, 2], [2, 1])
  breaks: List<Int> =
    each([1000, 1015, 1200, 1230, 1500, 1505], [1500, 1505, 1000, 1015, 1200, 1230])
  day = [700] + breaks + [1700]
  tab = open_day(Entry { shift: running([800]) }, 1800)
  for _ in 1..3 { tab.click("Add a break") }

  filled = [0] + rows.flat_map(row => sides.map(side => 2 * row + side)) + [7]
  cleared = filled[1..3]
  var typed = every_field(tab)
  for (i, text) in filled.map(i => (i, clock(at(day[i])))) + cleared.map(i => (i, "")) {
    type_and_tab(tab, css(".times label:nth-of-type({i + 1}) input"), text)
    typed[i] = text
    expect every_field(tab) == typed
  }

  expect saved_times(tab)
    == finished(filled.filter(i => not cleared.has(i)).map(i => day[i]).sorted())
}

const yesterdays_stop = "Stop yesterday's shift now"

fn night_after(date: Date, typed: [Int], now: Int = 30, opening: i16 = 0) -> BrowserTab {
  var log = full_time_from(date, opening: opening)
  log.set_shift(date, running(typed))
  open_at(date.plus_days(1) else panic("2027 goes on"), at(now), log)
}

test "yesterday's shift can be stopped after midnight, and one Undo takes that back" {
  tab = night_after(march(1), [1600])
  expect balance(tab) == "−8h" and tab.count(css(".gaps")) == 1
  tab.click(yesterdays_stop)
  expect stored_log(tab)?.entry_on(march(1)) == worked([1600, 2430]) and saved_times(tab) is none
  expect balance(tab) == "0h" and tab.count(css(".gaps")) == 0 and buttons(tab) == "Start now"
  tab.click("Undo")
  expect balance(tab) == "−8h" and tab.is_disabled("Undo") and tab.is_visible(yesterdays_stop)
}

test "stopping yesterday leaves what she's typing for today" {
  tab = night_after(march(1), [1600])
  type_and_tab(tab, "Stopped", "17")
  tab.click(yesterdays_stop)
  expect balance(tab) == "0h" and tab.value("Stopped") == "17" and shown(tab, ".toast") == ""
  expect shown(tab, ".unsaved") == "Not saved yet. Type when you started."
}

test "stopping yesterday from a break ends it where the break began" {
  tab = night_after(march(1), [1600, 2300])
  tab.click(yesterdays_stop)
  expect stored_log(tab)?.entry_on(march(1)) == worked([1600, 2300]) and balance(tab) == "−1h 30m"
}

test "stopping yesterday drops its times that were typed ahead, and says so" {
  tab = night_after(march(1), [1600, 2500, 2530])
  tab.click(yesterdays_stop)
  expect stored_log(tab)?.entry_on(march(1)) == worked([1600, 2430])
  expect shown(tab, ".toast").starts_with("Dropped 25:00 and 25:30, which you had typed ahead.")
}

test "yesterday can be stopped until 06:00, or until today has a start" {
  tab = night_after(march(1), [1600], now: 559)
  expect tab.is_visible(yesterdays_stop)
  if each(false, true) { wait(1m) } else { tab.click("Start now") }
  expect not tab.is_visible(yesterdays_stop) and balance(tab) == "−8h"
}

test "a shift that's stopped in the next month counts in its own" {
  tab = night_after(march(31), [1500], opening: 600)
  for button in [yesterdays_stop, "Previous month"] { tab.click(button) }
  expect shown(tab, ".sum dd") == "+10h | 8h 45m | 8h | 45m | +10h"
}

test "yesterday can be stopped on a weekend, or on a day that's wholly off" {
  var log = full_time_from(march(5))
  log.set_shift(march(5), running([1600]))
  if each(false, true) { log.book(march(6), :holiday, :holiday) }
  tab = open_at(march(6), at(30), log)
  tab.click(yesterdays_stop)
  expect stored_log(tab)?.entry_on(march(5)) == worked([1600, 2430])
}

test "a tab that slept through another's stop can't stop yesterday again, and says so" {
  tab = night_after(march(1), [1600])
  var newer = full_time_from(march(1))
  newer.write(march(1), worked([1600, 2600]))
  store_log(tab, newer, is_heard: false)
  tab.click(yesterdays_stop)
  expect stored_log(tab) == newer
  expect shown(tab, ".toast").starts_with("Yesterday’s shift can no longer be stopped here.")
}

test "yesterday can't be stopped in a log that another tab has erased, and the page says so" {
  tab = night_after(march(1), [1600])
  erase_unheard(tab)
  tab.click(yesterdays_stop)
  expect stored_log(tab) is none
  expect shown(tab, ".toast")
    == "Yesterday’s shift can no longer be stopped here. Nothing was changed. ×"
}

test "a typed start takes the button for yesterday away, but moves no field" {
  tab = night_after(march(1), [1600])
  tab.resize(each(1280, 960, 390, 360), 800)
  expect not tab.overflows_horizontally(css("html"))
  before = tab.bounding_box("Add a break").y
  type_and_tab(tab, "Started", "0:15")
  expect not tab.is_visible(yesterdays_stop)
  expect (tab.bounding_box("Add a break").y - before).abs() < 1.0
}
