import test_tabs { BrowserTab, css, open_tab, wait }
import time { Date }
import ../pages {
  balance, choose_backup, erase_unheard, open_at, open_with, shown, store_log, stored_log, tile,
  use_real_browser,
}
import ../rules/contract { Contract }
import ../rules/fixtures {
  april, at, capped_from, full_time, full_time_from, long_day, long_week, march, part_time, running,
  twenty_hours_over,
}
import ../rules/logbook { Logbook }
import ../rules/minutes { Time }

with test_tabs

const out_of_date = "That plan is out of date, so nothing was booked."

fn advice_in(tab: BrowserTab) -> List<Text> { tab.texts(css("#advice h2, #advice p, #advice li")) }

// Returns the day's stop, and the time off that's booked.
fn outcome_in(tab: BrowserTab) -> (Time?, List<(Date, Bool)>) {
  log = stored_log(tab) else panic("a log is stored")
  days_off = log.entries.keys().filter(date => log.entries[date].has(:time_off)).sorted()
  (
    log.entry_on(march(1)).shift?.planned_stop(0),
    days_off.map(date => (date, log.entries[date].has_work())),
  )
}

fn set_preference(tab: BrowserTab, field: Str, text: Str) {
  tab.click("Settings")
  tab.type(field, text)
  for button in ["Save extra and notice", "Overview"] { tab.click(button) }
}

// It's 16:00 on 1 March, and she has been at work since 08:00.
fn at_work_on_a_phone(take log: Logbook) -> BrowserTab {
  log.set_shift(march(1), running([800, 1200, 1230]))
  tab = open_at(march(1), at(1600), log)
  tab.resize(390, 844)
  tab
}

type Presser = finger | mouse | space_bar

// Only these can press a button while the focus is still in a field.
const pointers = [Presser.finger, :mouse]

fn Presser.press(self, tab: BrowserTab, button: Str) {
  use_real_browser(tab)
  match self {
    :finger => tab.tap(button)
    :mouse => tab.click(button)
    :space_bar => tab.press_in(button, "space")
  }
}

fn Presser.hold(self, tab: BrowserTab, button: Str) {
  use_real_browser(tab)
  match self {
    :finger => tab.finger_down(button, 12.0, 12.0)
    :mouse => {
      tab.point_at(button, 12.0, 12.0)
      tab.pointer_down()
    }
    :space_bar => {
      tab.focus(button)
      tab.key_down("space")
    }
  }
}

fn Presser.release(self, tab: BrowserTab) {
  match self {
    :finger => tab.finger_up()
    :mouse => tab.pointer_up()
    :space_bar => tab.key_up("space")
  }
}

// What may change the advice while a button is down. At 17:30 a whole day becomes the offer.
type Meanwhile = nothing | minutes_pass | larger_balance | holiday_on_the_19th

test "booking the Friday that's offered saves the hours" {
  tab = open_with(full_time_from(march(1), opening: 700))
  expect shown(tab, "#balance .muted") == "1h 40m over March’s carryover limit of 10h."
  expect tab.texts(css("#advice h2, #advice p")) == [
    "1h 40m will be lost after 31 March",
    "Take the afternoon of Friday 26 March off",
    "That uses 4h of your balance, and saves 1h 40m from being lost. March would then lose nothing.",
  ]
  expect shown(tab, "#advice button") == "Book it | 19 Mar (½) | 12 Mar (½) | 5 Mar (½)"
  tab.click("Book it")
  expect tab.texts(css("#advice p")) == [
    "No hours are at risk",
    "If you keep to your contract hours and your plans, March closes at +7h 40m.",
    "Your next flex time off is on Friday 26 March.",
  ]
  expect shown(tab, tile(march(26))) == "Friday 26 −4h ½ flex time off 4h due"
  expect balance(tab) == "+11h 40m"
}

test "a large surplus takes two Fridays" {
  tab = open_with(full_time_from(march(1), opening: 1200))
  tab.click("12 Mar")
  expect shown(tab, "#advice h2") == "2h will be lost after 31 March"
  expect shown(tab, "#advice button") == "Book it | 19 Mar (½) | 5 Mar (½)"
}

test "a small balance is offered an afternoon, and a smaller one only shorter days" {
  (opening, advice) =
    each((300, "Take the afternoon of Friday 26 March off"), (200, "Work shorter days if you can"))
  var log = full_time_from(march(1), opening: opening)
  log.first_contract = Contract { ..full_time, carryover_limit: 120 }
  expect shown(open_with(log), "#advice .lead") == advice
}

test "an afternoon is offered in place of a whole day that would save no more" {
  (opening, lead, figures) = each(
    (605, "Take the afternoon of Friday 26 March off", "4h of your balance, and saves 5m"),
    (840, "Take the afternoon of Friday 26 March off", "4h of your balance, and saves 4h"),
    (841, "Take Friday 26 March off", "8h of your balance, and saves 4h 01m"),
  )
  tab = open_with(full_time_from(march(1), opening: opening))
  expect shown(tab, "#advice p")
    == "{lead} | That uses {figures} from being lost. March would then lose nothing."
}

test "nothing is offered before her notice has run" {
  (today, advice) = each(
    (19, "Take the afternoon of Friday 26 March off"),
    (22, "Take the afternoon of Wednesday 31 March off"),
    (25, "Work shorter days if you can | No free workday is left after your notice of 7 days."),
  )
  var log = full_time_from(march(today), opening: 780)
  log.preferences.notice = 7
  tab = open_at(march(today), at(900), log)
  expect shown(tab, "#advice h2") == "3h will be lost after 31 March"
  expect shown(tab, "#advice p").starts_with(advice)

  // She can still mark any day by hand.
  for target in [css(tile(march(today))), "Flex time off", "Save"] { tab.click(target) }
  expect shown(tab, "#advice .lead") == "No hours are at risk"
}

test "she's told when only the hours that she expects to earn could pay for time off" {
  var log = full_time_from(march(1), opening: 239)
  log.preferences.extra = 30
  expect open_with(log).texts(css("#advice h2, #advice p, .pace")) == [
    "5h 29m will be lost after 31 March at your pace",
    "Work shorter days if you can",
    "Your balance can’t pay for a day or an afternoon off yet.",
    "This advice supposes your usual extra of 30m a day, until 31 March.",
  ]
}

test "the warning follows a long day by itself, unless she has planned her stop" {
  var log = full_time_from(march(31), opening: 600)
  log.preferences.extra = 30
  log.set_shift(march(31), running([800, 1200, 1230]))
  tab = open_at(march(31), at(1600), log)
  expect shown(tab, "#advice h2") == "30m will be lost after 31 March at your pace"
  if each(false, true) {
    tab.type("Stopped", "16:30")
    tab.press("enter")
    expect shown(tab, "#advice .lead") == "No hours are at risk"
    return
  }

  wait(80m)
  expect shown(tab, "#advice h2") == "50m will be lost after 31 March at your pace"
  wait(70m)
  expect shown(tab, "#advice h2") == "1h 45m will be lost after 31 March at your pace"
  expect balance(tab) == "+10h"
}

test "her measured pace shows a loss coming that the statement doesn't" {
  tab = open_at(march(8), at(900), long_week())
  expect advice_in(tab) == [
    "5h 25m will be lost after 31 March at your pace",
    "Take the afternoon of Friday 26 March off",
    "That uses 4h of your balance, and saves 4h 27m from being lost. 58m would still be lost.",
  ]
  expect shown(tab, ".pace").contains("usual extra of 27m a day")
  expect balance(tab) == "+7h 19m" and shown(tab, ".sum dd").ends_with("| 0h | +7h 19m")
  for target in [css(tile(march(5))), "Paid leave", "Save"] { tab.click(target) }
  expect shown(tab, "#advice .lead") == "No hours are at risk"
  expect shown(tab, ".pace").contains("usual extra of 0h a day")
}

test "one button books the whole plan, and one Undo takes it back" {
  tab = open_with(twenty_hours_over())
  advice = advice_in(tab)
  expect advice == [
    "21h 30m will be lost after 31 March at your pace",
    "Take time off on 3 days",
    "The afternoon of Friday 12 March",
    "All of Friday 19 March",
    "All of Friday 26 March",
    "That uses 20h of your balance, and saves 21h 30m from being lost. March would then lose nothing.",
  ]
  expect shown(tab, "#advice button") == "Book them all | 26 Mar | 19 Mar | 12 Mar | 5 Mar"
  expect tab.attribute("26 Mar", "data-tip") == "Uses 8h, and saves 8h 30m"
  tab.click("Book them all")
  expect shown(tab, ".toast").starts_with("You have time off on 3 days.")
  expect advice_in(tab)[1..] == [
    "No hours are at risk",
    "If you keep to your contract hours and your plans, March closes at 0h.",
    "Your next flex time off is on Friday 12 March.",
  ]
  expect shown(tab, ".afternoon-time_off .date") == "12 | 19 | 26"
  expect shown(tab, ".morning-time_off .date") == "19 | 26"
  tab.click("Undo")
  expect shown(tab, ".absence") == "" and advice_in(tab) == advice and tab.is_disabled("Undo")
}

test "a plan that another tab has overtaken books nothing, and the new one is shown" {
  var log = twenty_hours_over()
  tab = open_with(log)
  log.mark(march(26), :holiday, :holiday)
  store_log(tab, log, is_heard: false)
  tab.click("Book them all")
  expect shown(tab, ".absence") == "Public holiday" and tab.is_disabled("Undo")
  expect shown(tab, ".toast").starts_with("That plan is out of date, so nothing was booked.")
  expect advice_in(tab)[..5] == [
    "21h will be lost after 31 March at your pace",
    "Take time off on 3 days",
    "The afternoon of Friday 5 March",
    "All of Friday 12 March",
    "All of Friday 19 March",
  ]
}

test "she isn't told that a plan is booked when another tab has erased the log" {
  tab = open_with(twenty_hours_over())
  erase_unheard(tab)
  tab.click("Book them all")
  expect tab.is_visible("Start my log")
  expect shown(tab, ".toast").starts_with("That plan is out of date, so nothing was booked.")
}

test "a double click doesn't book the next month's plan too" {
  var log = full_time_from(march(1), opening: 660)
  log.change_contract(april(1), Contract { ..full_time, carryover_limit: 300 })
  tab = open_with(log)
  tab.double_click("Book it")
  expect shown(tab, ".toast").starts_with("You have the afternoon of Friday 26 March off.")
  expect tab.count(css(".toast")) == 1
  expect shown(tab, "#advice .lead") == "Take the afternoon of Friday 30 April off"
}

test "a plan for next month's loss follows her notice, and a backup gives the same plan" {
  var log = full_time_from(march(29), opening: 480)
  log.change_contract(april(1), Contract { ..part_time, carryover_limit: 120 })
  tab = open_at(march(29), at(900), log)
  set_preference(tab, "Usual extra a day", "30m")
  expect advice_in(tab) == [
    "7h 30m will be lost after 30 April at your pace",
    "Take Wednesday 31 March off",
    "That uses 8h of your balance, and saves 7h 30m from being lost. April would then lose nothing.",
  ]
  set_preference(tab, "Notice", "3")
  expect advice_in(tab) == [
    "7h 30m will be lost after 30 April at your pace",
    "Take Thursday 29 April off",
    "That uses 6h of your balance, and saves 6h from being lost. 1h 30m would still be lost.",
  ]
  for button in ["Settings", "Backup", "Overview"] { tab.click(button) }
  other = open_tab("/", browser: "phone")
  choose_backup(other, tab.downloads()[0].body)
  expect advice_in(other) == advice_in(tab)
}

test "her extra is measured by what long days were credited" {
  var log = capped_from(march(1))
  for day in 1..=5 { log.write(march(day), long_day()) }
  tab = open_at(march(8), at(900), log)
  expect balance(tab) == "+10h"
  expect shown(tab, ".pace")
    == "This advice supposes your usual extra of 2h a day, until 31 March. "
      + "It allows for your daily maximum."
  tab.click("Settings")
  expect shown(tab, "#measured") == "Measured: 2h"
}

test "a typed extra takes no day past the maximum" {
  var log = capped_from(march(29), opening: 600)
  log.preferences.extra = 180
  tab = open_at(march(29), at(900), log)
  expect advice_in(tab) == [
    "6h will be lost after 31 March at your pace",
    "Take the afternoon of Wednesday 31 March off",
    "That uses 4h of your balance, and saves 6h from being lost. March would then lose nothing.",
  ]
  tab.click("Book it")
  expect shown(tab, "#advice .lead") == "No hours are at risk"
}

test "the warning stops growing once today reaches the maximum" {
  var log = capped_from(march(31), opening: 600)
  log.set_shift(march(31), running([700, 1200, 1245]))
  tab = open_at(march(31), at(1715), log)
  expect shown(tab, "#advice h2") == "1h 30m will be lost after 31 March at your pace"
  wait(30m)
  expect shown(tab, "#advice h2") == "2h will be lost after 31 March at your pace"
  wait(2h + 15m)
  expect shown(tab, "#advice h2") == "2h will be lost after 31 March at your pace"
}

test "the warning says that it's at her pace just if its own month forfeits something else" {
  (extra, warning) = each(
    (0, "3h will be lost after 30 April"),
    (1, "3h 23m will be lost after 30 April at your pace"),
  )
  var log = full_time_from(march(1), opening: 480)
  log.change_contract(april(1), part_time)
  log.preferences.extra = extra
  expect shown(open_with(log), "#advice h2") == warning
}

test "a stop that changes the plan is saved, and the press that saved it books nothing" {
  pointer = each(pointers)
  tab = at_work_on_a_phone(full_time_from(march(1), opening: 780))
  expect shown(tab, "#advice .lead") == "Take the afternoon of Friday 26 March off"
  tab.type("Stopped", "1830")
  pointer.press(tab, "Book it")
  expect outcome_in(tab) == (some(at(1830)), []) and shown(tab, ".toast").starts_with(out_of_date)
  expect advice_in(tab)[1..] == [
    "Take Friday 26 March off",
    "That uses 8h of your balance, and saves 4h 45m from being lost. March would then lose nothing.",
  ]
  wait(1s)
  pointer.press(tab, "Book it")
  expect outcome_in(tab).1 == [(march(26), false)]
}

test "a stop that leaves the plan as it was lets the first press book it" {
  tab = at_work_on_a_phone(full_time_from(march(1), opening: 780))
  tab.type("Stopped", "1630")
  each(pointers).press(tab, "Book it")
  expect outcome_in(tab) == (some(at(1630)), [(march(26), true)])
}

test "a stop that moves the plan to another month books neither day" {
  var log = full_time_from(march(1), opening: 660)
  log.change_contract(april(1), Contract { ..full_time, carryover_limit: 300 })
  tab = at_work_on_a_phone(log)
  tab.type("Stopped", "1500")
  each(pointers).press(tab, "Book it")
  expect outcome_in(tab) == (some(at(1500)), [])
  expect shown(tab, "#advice .lead") == "Take Friday 30 April off"
}

test "whatever changes during a press, a button books what it showed, or nothing" {
  set_time_limit(120s)
  (button, day) = each(("Book it", march(26)), ("19 Mar (½)", march(19)))
  (presser, meanwhile) = (each(Presser.all), each(Meanwhile.all))
  var log = full_time_from(march(1), opening: 780)
  log.set_shift(march(1), running([800, 1200, 1230]))
  tab = open_at(march(1), at(1730), log)
  presser.hold(tab, button)
  match meanwhile {
    :nothing => {}
    :minutes_pass => wait(2m)
    :larger_balance => log.opening = 900
    :holiday_on_the_19th => log.mark(march(19), :holiday, :holiday)
  }

  store_log(tab, log)
  presser.release(tab)
  booked = outcome_in(tab).1
  is_plan_changed = meanwhile is :minutes_pass | :larger_balance
  if meanwhile == :nothing { expect booked == [(day, true)] }
  expect booked == [] or (booked == [(day, true)] and not (button == "Book it" and is_plan_changed))
  expect shown(tab, ".toast").starts_with("You have") == (booked != [])
}

test "an offer that's pressed straight from a typed stop books the afternoon that it showed" {
  tab = at_work_on_a_phone(full_time_from(march(1), opening: 780))
  tab.type("Stopped", "1830")
  each(pointers).press(tab, "19 Mar (½)")
  expect outcome_in(tab) == (some(at(1830)), [(march(19), true)])
}
