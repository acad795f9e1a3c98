import test_tabs { BrowserTab, css, open_tab, wait }
import ../pages { balance, open_with, shown, store_log, tile }
import ../rules/fixtures { at, finished, full_time_from, march, running }
import ../rules/minutes { clock }
import ./today_pages { at_work, buttons, every_field, open_day, saved_times, times, type_and_tab }

with test_tabs

type Detour = history | settings | note_for_today | booking | undone_booking | other_window

fn Detour.make(self, tab: BrowserTab) {
  match self {
    :history => for button in ["History", "Overview"] { tab.click(button) }
    :settings => for button in ["Settings", "Save starting point", "Overview"] { tab.click(button) }
    :note_for_today => {
      tab.click(css(tile(march(1))))
      tab.type("Note", "At home")
      tab.click("Save")
    }
    :booking => tab.click("Book it")
    :undone_booking => for button in ["Book it", "Undo"] { tab.click(button) }
    :other_window => {
      tab.hide()
      wait(10m)
      tab.show()
    }
  }
}

test "typed times are tidied and saved, but not while they're half filled" {
  tab = open_with(full_time_from(march(1)))
  tab.type("Started", "730")
  tab.type("Lunch from", "12")
  tab.type("Stopped", "5")
  tab.press("enter")
  expect shown(tab, ".unsaved") == "Not saved yet. Type when the break from 12:00 ended."
  expect balance(tab) == "0h"
  tab.type("Lunch to", "1")
  tab.press("enter")
  expect shown(tab, ".unsaved") == ""
  tab.reload()
  expect times(tab) == ["07:30", "12:00", "13:00", "17:00"]
  expect buttons(tab) == "Take a break | Stop now"
  wait(8h)
  expect balance(tab) == "+30m"
}

test "the clock's ticks leave a half-typed time alone" {
  tab = open_with(full_time_from(march(1)))
  tab.click("Start now")
  tab.type("Lunch from", "12:")
  wait(2m)
  expect tab.value("Lunch from") == "12:"
}

test "a stop before a lunch that's typed ahead isn't moved to the night" {
  tab = open_with(full_time_from(march(1)))
  for (label, text) in [("Started", "7"), ("Lunch from", "12"), ("Lunch to", "12:30")] {
    tab.type(label, text)
  }

  tab.type("Stopped", each("11:00", "11"))
  tab.press("enter")
  expect balance(tab) == "0h"
  expect shown(tab, ".unsaved") == "Not saved yet. A break ends after the stop at 11:00."
  for label in ["Lunch from", "Lunch to"] { tab.type(label, "") }
  tab.press("enter")
  tab.reload()
  expect times(tab) == ["07:00", "", "", "11:00"]
}

test "times that can't be saved yet are still there after a look at History" {
  tab = open_with(full_time_from(march(1)))
  tab.type("Stopped", "17")
  for screen in ["History", "Overview"] { tab.click(screen) }
  expect times(tab) == ["", "", "", "17"]
  expect shown(tab, ".unsaved") == "Not saved yet. Type when you started."
}

test "the browser asks before a reload takes a time that's still in its field" {
  tab = open_with(full_time_from(march(1)))
  tab.click("Start now")
  tab.type("Stopped", "17")
  tab.reload()
  expect tab.browser_messages() == ["Leave site?"]
}

test "whatever is typed outlasts any detour, and leaving asks just when it would be lost" {
  set_time_limit(120s)
  tab = open_with(full_time_from(march(1), opening: 700))
  (label, text) = each(("Started", "8"), ("Started", "8:"), ("Lunch to", "13"), ("Stopped", "17"))
  tab.type(label, text)
  tab.press("enter")
  typed = times(tab)
  each(Detour.all).make(tab)
  expect times(tab) == typed
  tab.reload()
  expect tab.browser_messages().is_empty() == (times(tab) == typed)
}

test "times that weren't saved don't follow her to another log or another day" {
  tab = open_tab("/")
  tab.click("Try this example")
  tab.type("Stopped", "soon")
  for button in ["Leave the example", "Start my log"] { tab.click(button) }
  expect tab.value("Stopped") == ""
  tab.type("Stopped", "17")
  for button in ["Settings", "Erase everything", "Erase", "Start my log"] { tab.click(button) }
  expect tab.value("Stopped") == ""
  tab.type("Stopped", "17")
  wait(15h)
  expect tab.value("Stopped") == ""
}

test "she's told when a button, Undo or midnight drops her typing, and only then" {
  tab = open_with(full_time_from(march(1)))
  type_and_tab(tab, "Started", "8")
  is_typing = each(false, true)
  if is_typing { type_and_tab(tab, "Lunch to", "13") }
  cause = each("Take a break", "Undo", "midnight")
  if cause == "midnight" { wait(15h) } else { tab.click(cause) }
  expect tab.value("Lunch to") == ""
  expect shown(tab, ".toast").contains("the times that you were typing weren’t saved") == is_typing
}

test "once she's told that her typing was refused, she isn't told again as it's dropped" {
  var log = full_time_from(march(1))
  tab = open_with(log)
  log.write(march(1), Entry { note: "At home" })
  store_log(tab, log, is_heard: false)
  type_and_tab(tab, "Started", "8")
  refusal = "Another tab has changed today. What you typed wasn’t saved. ×"
  expect shown(tab, ".toast") == refusal and tab.value("Started") == "8"
  tab.click("Start now")
  expect shown(tab, ".toast") == refusal and tab.value("Started") == "09:00"
}

test "a break that she has added stays while she fills in the one before it" {
  tab = open_with(full_time_from(march(1)))
  for button in ["Start now", "Add a break"] { tab.click(button) }
  tab.type("Break 1 from", "10")
  tab.press("tab")
  expect tab.is_visible("Break 2 from")
}

test "a day with any number of breaks can be laid out first, and then typed straight through" {
  tab = open_with(full_time_from(march(1)))
  breaks = each(1..=4)
  for _ in 1..breaks { tab.click("Add a break") }
  meant = List.filled_by(2 * breaks + 2, i => "{10 + i}:00")
  tab.focus("Started")
  for text in meant {
    tab.type(css("input:focus"), text)
    tab.press("tab")
  }

  tab.reload()
  expect every_field(tab) == meant
}

test "a break that's typed below an empty row is saved whole, and so is a later one above it" {
  tab = open_day(Entry { shift: running([800]) }, 1020)
  tab.click("Add a break")
  type_and_tab(tab, "Break 2 from", "10:00")
  type_and_tab(tab, css("input:focus"), "10:15")
  expect every_field(tab) == ["08:00", "", "", "10:00", "10:15", ""]
  expect saved_times(tab) == running([800, 1000, 1015]) and buttons(tab) == at_work
  expect shown(tab, ".headline") == "You can go home at 16:30"
  wait(2h + 40m)
  type_and_tab(tab, "Break 1 from", "12:00")
  type_and_tab(tab, css("input:focus"), "12:30")
  expect every_field(tab) == ["08:00", "12:00", "12:30", "10:00", "10:15", ""]
  expect saved_times(tab) == running([800, 1000, 1015, 1200, 1230])
  expect shown(tab, ".headline") == "You can go home at 16:45"
}

test "in whatever order she fills and clears the rows, no time moves, and the day is saved" {
  rows = each([0, 1, 2], [0, 2, 1], [1, 0, 2], [1, 2, 0], [2, 0, 1], [2, 1, 0])
  sides = each([1, 2], [2, 1])
  breaks: List<Int> =
    each([1000, 1015, 1200, 1230, 1500, 1505], [1500, 1505, 1000, 1015, 1200, 1230])
  day = [700] + breaks + [1700]
  tab = open_day(Entry { shift: running([800]) }, 1800)
  for _ in 1..3 { tab.click("Add a break") }

  filled = [0] + rows.flat_map(row => sides.map(side => 2 * row + side)) + [7]
  cleared = filled[1..3]
  var typed = every_field(tab)
  for (i, text) in filled.map(i => (i, clock(at(day[i])))) + cleared.map(i => (i, "")) {
    type_and_tab(tab, css(".times label:nth-of-type({i + 1}) input"), text)
    typed[i] = text
    expect every_field(tab) == typed
  }

  expect saved_times(tab)
    == finished(filled.filter(i => not cleared.has(i)).map(i => day[i]).sorted())
}
