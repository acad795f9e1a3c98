import test_tabs { css }
import ../pages { balance, busy_week, open_at, open_with, shown, stored_log, tile }
import ../rules/entry { Entry }
import ../rules/fixtures {
  at, capped_from, february, finished, full_time_from, long_day, march, running, worked,
}

with test_tabs

test "forgotten days are pointed out until they're filled in" {
  var log = full_time_from(february(25))
  log.set_shift(february(26), running([800]))
  tab = open_with(log)
  expect shown(tab, ".gaps p").starts_with("2 past days are missing") and balance(tab) == "−16h"
  tab.click("Fill in Thursday 25 February")
  tab.click("Sick leave")
  tab.click("Save")
  tab.click("Fill in Friday 26 February")
  tab.type("Stopped", "4:45")
  expect shown(tab, ".preview") == "+15m 8h 45m worked, less 30m of missing break, against 8h owed."
  tab.press("enter")
  expect shown(tab, ".gaps") == "" and balance(tab) == "+15m"
}

test "leave repeats over a week, around a public holiday, and changes nothing" {
  var log = full_time_from(march(1), opening: 100)
  log.write(march(8), Entry.whole_day(:holiday))
  tab = open_with(log)
  tab.click(css(tile(march(4))))
  tab.click("Paid leave")
  tab.type("Repeat until (optional)", each("2027-03-03", "2207-03-09"))
  tab.click("Save")
  expect shown(tab, "dialog .alert") == "Repeat until a day within the year after this one."
  tab.type("Repeat until (optional)", "2027-03-09")
  expect shown(tab, ".preview").contains("also fills 2 later workdays")
  tab.click("Save")
  expect tab.texts(css(".day:has(.absence)")) == [
    "Thursday 4 Paid leave",
    "Friday 5 Paid leave",
    "Monday 8 Public holiday",
    "Tuesday 9 Paid leave",
  ]
  expect shown(tab, ".sum dd") == "+1h 40m | 184h | 184h | 0h | +1h 40m"
}

test "an afternoon of leave halves today, and clearing the day takes that back" {
  tab = open_with(full_time_from(march(1)))
  tab.click(css(tile(march(1))))
  tab.click("Half days")
  tab.click(css("[name=afternoon][value=leave]"))
  tab.type("Started", "8")
  tab.click("Save")
  expect shown(tab, ".headline") == "You can go home at 12:00" and tab.value("Started") == "08:00"
  tab.click(css(tile(march(1))))
  tab.click("Clear day")
  expect shown(tab, ".headline") == "Start now, go home at 17:30"
}

test "marking a whole day as a holiday erases its times, and one Undo brings them back" {
  var log = full_time_from(march(1))
  log.write(march(1), worked([800, 1300]))
  tab = open_at(march(2), at(900), log)
  expect balance(tab) == "−3h"
  for target in [css(tile(march(1))), "Public holiday", "Save"] { tab.click(target) }
  expect stored_log(tab)?.entry_on(march(1)) == Entry.whole_day(:holiday) and balance(tab) == "0h"
  tab.click("Undo")
  expect stored_log(tab) == log and balance(tab) == "−3h"
}

test "a day is left as it was after a mistake, a change of mind or Escape" {
  tab = open_with(busy_week())
  tab.click("Previous month")
  tab.click(css(tile(february(22))))
  tab.click("Paid leave")
  tab.click("Work")
  expect tab.value("Stopped") == "17:30"
  tab.type("Stopped", "late")
  tab.click("Save")
  expect shown(tab, "dialog .alert") == "“late” isn’t a time. Type it like 8:30 or 17:00."
  tab.press("escape")
  expect shown(tab, tile(february(22))) == "Monday 22 +1h 08:00–17:30"
}

test "a second break in a past month is carried into today's balance" {
  tab = open_with(busy_week())
  tab.click("Previous month")
  tab.click(css(tile(february(22))))
  tab.click("Add a break")
  tab.type("Break 2 from", "3")
  tab.type("Break 2 to", "4")
  tab.click("Save")
  expect balance(tab) == "+9h 35m"
}

test "changing a half day's note leaves the rest of it alone" {
  tab = open_with(busy_week())
  tab.click("Previous month")
  tab.click(css(tile(february(25))))
  tab.type("Note", " Optician ")
  tab.click("Save")
  expect shown(tab, tile(february(25))) == "Thursday 25 +10m ½ paid leave 08:00–12:10 Optician"
}

test "a later start doesn't move a stop that she hasn't touched" {
  tab = open_with(busy_week())
  tab.click("Previous month")
  tab.click(css(tile(february(27))))
  tab.type("Started", "11")
  tab.click("Save")
  expect shown(tab, tile(february(27))) == "Saturday 27 +45m 10:00–10:45"
  expect shown(tab, "dialog .alert").starts_with("The stop is before the start.")
}

test "a week of leave fills the working half of a half holiday, and of a half day off" {
  var log = full_time_from(march(8))
  log.mark(march(10), :work, :holiday)
  log.mark(march(12), :work, :time_off)
  tab = open_at(march(15), at(900), log)
  tab.click(css(tile(march(8))))
  tab.click("Paid leave")
  tab.type("Repeat until (optional)", "2027-03-12")
  preview = shown(tab, ".preview")
  tab.click("Save")
  expect balance(tab) == "−4h" and shown(tab, ".gaps") == ""
  expect preview.contains("also fills 4 later workdays")
  expect tab.texts(css(".day:has(.absence)")) == [
    "Monday 8 Paid leave",
    "Tuesday 9 Paid leave",
    "Wednesday 10 ½ paid leave, ½ public holiday",
    "Thursday 11 Paid leave",
    "Friday 12 −4h ½ paid leave, ½ flex time off",
  ]
}

test "a day that's cut says by how much, in today's panel, on its tile and in its editor" {
  (entry, sum, details) = each(
    (
      long_day(),
      "11h 15m worked, less 1h 15m over the daily maximum",
      "07:00–19:00 | 1h 15m over maximum",
    ),
    (worked([700, 1200, 1245, 1745]), "10h worked", "07:00–17:45"),
    (
      worked([700, 1200, 1245, 1746]),
      "10h 01m worked, less 1m over the daily maximum",
      "07:00–17:46 | 1m over maximum",
    ),
    (
      worked([700, 1200, 1230, 1750]),
      "10h 20m worked, less 15m of missing break, less 5m over the daily maximum",
      "07:00–17:50 | 15m break deducted | 5m over maximum",
    ),
    (
      Entry { morning: :sick, shift: finished([1200, 1500, 1530, 1930]) },
      "7h worked, 4h of paid absence, less 1h over the daily maximum",
      "½ sick leave | 12:00–19:30 | 1h over maximum",
    ),
  )
  var log = capped_from(march(1))
  log.write(march(1), entry)
  tab = open_at(march(1), at(2000), log)
  expect shown(tab, ".verdict p") == "Done for today: +2h | {sum}, against 8h owed."
  expect shown(tab, "{tile(march(1))} .detail") == details
  tab.click(css(tile(march(1))))
  expect shown(tab, ".preview") == "+2h {sum}, against 8h owed."
}
