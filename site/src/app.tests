import test_tabs { css, open_blank_tab, open_tab, wait }
import time { Date }
import ./pages { balance, open_empty_at, open_with, shown, store_log, tile }
import ./rules/contract { Contract }
import ./rules/fixtures { at, february, full_time, full_time_from, march, running, worked }

with test_tabs

test "README.md's first day goes as it says, on a weekday or a weekend, and across months" {
  (today, now, headline) = each(
    (march(1), 900, "You can go home at 16:30"),
    (march(3), 1, "You can go home at 16:30"),
    (march(6), 1629, "You can go home at 16:30"),
    (march(7), 1630, "You can go home now"),
    (march(31), 2358, "You can go home now"),
  )
  tab = open_empty_at(today, at(now))
  for day in ["Saturday", "Sunday"] { tab.type(day, "8") }
  tab.type("Count from", "{today.plus_days(-1) else panic("that's a date")}")
  tab.click("Start my log")
  expect shown(tab, ".gaps p") == "1 past day is missing times, so your balance may be too low."
  tab.click(css(".gaps button"))
  for (label, text) in [
    ("Started", "8"), ("Lunch from", "12"), ("Lunch to", "12:20"), ("Stopped", "5"),
  ] {
    tab.type(label, text)
  }

  expect shown(tab, ".preview") == "+30m 8h 40m worked, less 10m of missing break, against 8h owed."
  tab.click("Save")
  expect balance(tab) == "+30m"
  tab.type("Started", "8")
  tab.press("enter")
  expect shown(tab, ".headline") == headline
}

test "every screen fits a small phone" {
  tab = open_tab("/")
  tab.resize(360, 740)
  expect not tab.overflows_horizontally(css("html"))
  for step in [
    "Try this example", css(".day[aria-current]"), "Cancel", "History", "Settings", "Add a change",
  ] {
    tab.click(step)
    expect not tab.overflows_horizontally(css("html, dialog"))
  }
}

test "clicking and typing at random breaks nothing" {
  set_time_limit(120s)
  tab = open_tab("/")
  tab.click(each("Try this example", "Start my log"))
  tab.run_random_steps(60)
}

test "a page that's left open closes the month at midnight" {
  var log = full_time_from(february(28), opening: 650)
  log.set_shift(february(28), running([2000, 2100, 2130]))
  tab = open_blank_tab()
  tab.set_time_zone("Pacific/Honolulu")  // There it's 23:00 on 28 February.
  tab.visit("/")
  store_log(tab, log)
  expect balance(tab) == "+10h 50m"
  wait(1h)
  expect balance(tab) == "+10h" and shown(tab, "#calendar h2") == "March 2027"
  tab.click("Previous month")
  expect shown(tab, ".sum dd") == "+10h 50m | 1h | 0h | 1h 50m | +10h"
  expect shown(tab, tile(february(28))) == "Sunday 28 +1h 20:00– Needs times"
}

test "ten years of days load, add up and take a change" {
  set_time_limit(120s)
  var log = full_time_from(Date { year: 2017, month: 3, day: 1 })
  for date in log.start.through(february(28)) {
    if date.weekday() <= 5 { log.write(date, worked([800, 1200, 1230, 1631])) }
  }

  tab = open_with(log)
  tab.click("Start now")
  expect balance(tab) == "+10h" and tab.value("Started") == "09:00"
  tab.click("History")
  expect tab.count(css(".months small")) == 12 and tab.count(css("#statements tbody tr")) == 25
}

test "the longest plan that there can be is shown, and booked" {
  var log = full_time_from(march(1), opening: 500_000)
  log.preferences.notice = 0
  every_day = Contract { ..full_time, hours: List.filled(7, 480), carryover_limit: none }
  log.first_contract = every_day
  log.change_contract(
    Date { year: 2027, month: 5, day: 1 },
    Contract { ..every_day, carryover_limit: 0 },
  )
  tab = open_with(log)
  expect shown(tab, "#advice .lead") == "Take time off on 92 days"
  tab.click("Book them all")
  expect tab.is_visible("No free workday is left after your notice of 0 days.")
}
