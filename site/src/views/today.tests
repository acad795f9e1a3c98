import test_tabs { BrowserTab, role, wait }
import ../pages { balance, open_at, open_with, shown }
import ../rules/breaks { BreakPolicy }
import ../rules/contract { Contract }
import ../rules/entry { Entry }
import ../rules/fixtures {
  april, at, capped_from, finished, full_time, full_time_from, march, part_time, running,
}
import ./today_pages { expect_no_field_moves }

with test_tabs

fn verdict(tab: BrowserTab) -> Text { shown(tab, ".verdict p") }

fn timesheet_rows(tab: BrowserTab) -> Int? {
  for button in ["Settings", "Timesheet (CSV)", "Overview"] { tab.click(button) }
  tab.downloads().last().map(file => file.text().lines().size - 1)
}

test "the time to go home follows the day" {
  tab = open_with(full_time_from(march(1)))
  expect shown(tab, ".headline") == "Start now, go home at 17:30"
  tab.type("Started", "8")
  tab.press("enter")
  expect verdict(tab)
    == "You can go home at 16:30 | 1h of 8h is done. "
      + "This allows for 30m of required break that you haven’t taken."
  wait(3h)
  tab.click("Take a break")
  wait(50m)
  expect verdict(tab) == "You can go home at 16:50 | 4h of 8h is done."
  tab.click("Back to work")
  wait(4h + 5m)
  expect verdict(tab) == "You can go home now | 8h 05m of 8h is done."
  expect shown(tab, "#balance h2") == "Balance before today"
  tab.click("Stop now")
  expect shown(tab, "#balance h2") == "Balance"
  expect verdict(tab) == "Done for today: +5m | 8h 05m worked, against 8h owed."
}

test "other times clear a deficit, spend a surplus or save it from being forfeited" {
  (opening, expected) = each(
    (0, ""),
    // Beyond nine hours, the break is longer.
    (-90, "Stop at 18:15 to bring your balance to zero"),
    (90, "Stop at 15:00 to bring your balance to zero"),
    (500, ""),
    (640, "Stop at 15:50 to forfeit nothing this month, if you work contract hours afterwards"),
  )
  var log = full_time_from(march(1), opening: opening)
  log.set_shift(march(1), running([800]))
  expect shown(open_with(log), ".alternatives li") == expected
}

test "a half day on part time asks for half of the new hours" {
  var log = full_time_from(march(1), opening: 120)
  log.change_contract(march(1), part_time)
  log.write(march(1), Entry { afternoon: :time_off, shift: running([800]) })
  tab = open_with(log)
  expect verdict(tab) == "You can go home at 11:00 | 1h of 3h is done."
  expect shown(tab, ".alternatives li") == "Stop at 12:00 to bring your balance to zero"
}

test "a lunch that's typed ahead doesn't keep her past the end of a half day" {
  var log = full_time_from(march(1), opening: 45)
  log.write(march(1), Entry { afternoon: :leave, shift: running([700, 1200, 1230]) })
  tab = open_with(log)
  expect verdict(tab) == "You can go home at 11:00 | 2h of 4h is done."
  expect shown(tab, ".alternatives li") == "Stop at 10:15 to bring your balance to zero"
  wait(2h)
  expect verdict(tab) == "You can go home now | 4h of 4h is done."
  expect shown(tab, ".alternatives li") == ""
}

test "she isn't sent home from a break that counts only if she comes back" {
  var log = full_time_from(march(1))
  log.set_shift(march(1), running([800]))
  tab = open_with(log)
  wait(7h)
  tab.click("Take a break")
  wait(30m)
  advice = shown(tab, ".headline")
  tab.click("Call it a day")
  expect balance(tab) == "−30m"
  expect advice == "You can go home at 16:31"
  tab.click("Undo")
  tab.click("Back to work")
  expect shown(tab, ".headline") == "You can go home now"
  wait(5s)
  tab.click("Stop now")
  expect shown(tab, ".headline") == "Done for today: 0h"
}

test "a six-hour day without a break warns against staying on" {
  var log = full_time_from(march(1))
  log.first_contract = part_time
  tab = open_with(log)
  tab.click("Start now")
  expect shown(tab, ".verdict .warning") == "Stop before 15:01, when a missing break is deducted."
  expect tab.title() == "Home at 15:00"
  wait(6h + 1m)
  expect shown(tab, ".headline") == "You can go home at 15:30"
  expect shown(tab, ".verdict .warning") == ""
  tab.click("Stop now")
  expect tab.title() == "Flexible Hours Balance"
}

test "a day of leave asks for no times, and leaves the balance alone" {
  var log = full_time_from(march(1), opening: 75)
  log.write(march(1), Entry.whole_day(:leave))
  tab = open_with(log)
  expect verdict(tab) == "Paid leave today | 8h of paid absence, against 8h owed."
  expect balance(tab) == "+1h 15m" and not tab.is_visible("Start now")
}

test "the last time to go home is 23:59" {
  (start, headline) = each(
    ("15:29", "You can go home at 23:59"),
    ("15:30", "Today’s hours won’t fit before midnight"),
  )
  tab = open_at(march(1), at(1600), full_time_from(march(1)))
  tab.type("Started", start)
  tab.press("enter")
  expect shown(tab, ".headline") == headline
}

test "a Saturday with no times asks for nothing" {
  tab = open_at(march(6), at(1600), full_time_from(march(1)))
  expect shown(tab, ".headline") == "No hours are owed today"
}

test "a log that begins next month waits for it" {
  tab = open_with(full_time_from(april(5), opening: -30))
  expect verdict(tab) == "Your log begins on 5 April 2027" and balance(tab) == "−30m"
}

test "today goes by the break rules that are now in force" {
  var log = full_time_from(march(1))
  log.change_contract(march(1), Contract { ..full_time, breaks: BreakPolicy {} })
  expect shown(open_with(log), ".headline") == "Start now, go home at 17:00"
}

test "a stop that's typed ahead is a plan until its minute comes" {
  var log = full_time_from(march(2), opening: 600)
  log.set_shift(march(2), finished([800, 1200, 1230, 1730]))
  tab = open_at(march(2), at(900), log)
  plan = "You plan to stop at 17:30, when today would come to +1h."
  expect verdict(tab) == "You can go home at 16:30 | 1h of 8h is done. | {plan}"
  expect shown(tab, ".alternatives li") == ""
  expect tab.is_visible(role(:img, "Still to work, 12:30 to 16:30"))
  expect shown(tab, "#balance h2") == "Balance before today" and balance(tab) == "+10h"
  expect shown(tab, "#advice h2") == "1h will be lost after 31 March"
  expect shown(tab, "#advice p")
    .ends_with("saves 1h from being lost. March would then lose nothing.")
  expect timesheet_rows(tab) == 0
  wait(8h + 29m)
  expect verdict(tab) == "You can go home now | 8h 59m of 8h is done. | {plan}"
  expect balance(tab) == "+10h"
  wait(1m)
  expect verdict(tab) == "Done for today: +1h | 9h worked, against 8h owed."
  expect shown(tab, "#balance h2") == "Balance" and balance(tab) == "+11h"
  expect timesheet_rows(tab) == 1
}

test "saving a planned stop moves nothing under her next click" {
  // With the larger balance, the stop also adds a day to the plan in the next panel.
  var log = full_time_from(march(1), opening: each(640, 2040))
  log.set_shift(march(1), running([800]))
  tab = open_with(log)
  tab.resize(each(1280, 960, 360), 800)
  expect_no_field_moves(tab, "Stopped", "17:30", "enter")
  expect shown(tab, ".plan") != ""
}

test "a time to reach zero isn't given if the maximum puts it out of reach" {
  (opening, expected) = each((-120, "Stop at 17:45 to bring your balance to zero"), (-121, ""))
  var log = capped_from(march(1), opening: opening)
  log.set_shift(march(1), running([700, 1200, 1245]))
  tab = open_at(march(1), at(1300), log)
  expect shown(tab, ".headline") == "You can go home at 15:45"
  expect shown(tab, ".alternatives li") == expected
}

test "a maximum below today's hours leaves no time to go home" {
  tab = open_with(capped_from(march(1), maximum: 479))
  expect shown(tab, ".headline") == "No times yet today"
  tab.click("Start now")
  expect verdict(tab) == "Today’s hours exceed your maximum | 0h of 8h is done."
  expect shown(tab, ".alternatives li") == ""
}

test "she's told once she's over the maximum, and if her planned stop would be" {
  var log = capped_from(march(31), opening: 600)
  log.set_shift(march(31), running([700, 1200, 1245]))
  tab = open_at(march(31), at(1745), log)
  expect verdict(tab) == "You can go home now | 10h of 8h is done."
  wait(1m)
  expect shown(tab, ".verdict .warning") == "1m is over the daily maximum, and isn’t credited."
  wait(2h + 14m)
  expect verdict(tab)
    == "You can go home now | 12h 15m of 8h is done. "
      + "2h 15m is over the daily maximum, and isn’t credited."
  tab.type("Stopped", "20:30")
  tab.press("enter")
  expect shown(tab, ".plan")
    == "You plan to stop at 20:30, when today would come to +2h, with 2h 45m over the maximum."
}

test "saving a planned stop that's over the maximum moves nothing either" {
  set_time_limit(120s)
  (opening, maximum, now) = each((640, 540, 900), (0, 540, 1900), (-60, 540, 900), (1500, 470, 900))
  var log = capped_from(march(1), opening: opening, maximum: maximum)
  log.set_shift(march(1), running([800]))
  tab = open_at(march(1), at(now), log)
  tab.resize(each(1280, 960, 360), 800)
  expect_no_field_moves(tab, "Stopped", "20:25", "enter")
  expect shown(tab, ".plan").ends_with("over the maximum.")
}
