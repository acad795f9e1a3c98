import test_tabs { open_blank_tab, open_tab, wait }
import ../pages { balance, erase_unheard, open_with, shown, stored_log }
import ../rules/entry { Entry }
import ../rules/fixtures { at, full_time_from, march, running, worked }
import ./today_pages { at_work, buttons, every_field, on_break, open_day, times }

with test_tabs

table buttons_after(label: Str) -> Str {
  "Take a break"                => on_break
  "Stop now" or "Call it a day" => "Start again"
  else                          => at_work
}

test "the buttons stamp a whole day" {
  tab = open_with(full_time_from(march(1)))
  tab.click("Start now")
  wait(3h)
  tab.click("Take a break")
  wait(20m)
  tab.click("Back to work")
  wait(5h + 25m)
  tab.click("Stop now")
  expect times(tab) == ["09:00", "12:00", "12:20", "17:45"]
  expect balance(tab) == "+15m"
}

test "two tabs stamp the same day" {
  (first, second) = (open_with(full_time_from(march(1))), open_tab("/"))
  first.click("Start now")
  wait(1h)
  second.click("Take a break")
  wait(10m)
  first.click("Back to work")
  expect times(first) == ["09:00", "10:00", "10:10", ""] and times(second) == times(first)
}

test "the day and the time are those of her own zone, and midnight begins a new card" {
  tab = open_blank_tab()
  tab.set_time_zone("Pacific/Honolulu")
  tab.visit("/")
  tab.click("Start my log")
  tab.click("Start now")
  expect shown(tab, "#today h2") == "Today, Sunday 28 February" and tab.value("Started") == "23:00"
  wait(1h)
  expect shown(tab, "#today h2") == "Today, Monday 1 March" and tab.value("Started") == ""
}

test "a stamp in a log that another tab has erased just leads to the first screen" {
  tab = open_with(full_time_from(march(1)))
  erase_unheard(tab)
  tab.click("Start now")
  expect tab.is_visible("Start my log") and stored_log(tab) is none and shown(tab, ".toast") == ""
}

test "stopping before a planned stop drops it, and one Undo brings it back" {
  tab = open_day(worked([800, 1200, 1230, 1730]), 1700, opening: 600)
  tab.click("Stop now")
  expect shown(tab, ".toast").starts_with("Dropped 17:30, which you had typed ahead.")
  expect shown(tab, ".headline") == "Done for today: +30m" and balance(tab) == "+10h 30m"
  tab.click("Undo")
  expect times(tab) == ["08:00", "12:00", "12:30", "17:30"] and balance(tab) == "+10h"
  expect shown(tab, ".plan").contains("17:30") and tab.is_disabled("Undo")
}

test "she can stop at the end of a half day, though lunch is typed ahead" {
  tab = open_day(Entry { afternoon: :leave, shift: running([700, 1200, 1230]) }, 1100)
  expect shown(tab, ".headline") == "You can go home now"
  tab.click("Stop now")
  expect shown(tab, ".toast").starts_with("Dropped 12:00 and 12:30, which")
  expect times(tab) == ["07:00", "", "", "11:00"]
  expect shown(tab, ".headline") == "Done for today: 0h"
}

test "a lunch whose end is typed ahead can end early, or end the day" {
  tab = open_day(Entry { shift: running([800, 1200, 1230]) }, 1220)
  expect buttons(tab) == "Back to work | Call it a day"
  tab.click("Back to work")
  expect times(tab) == ["08:00", "12:00", "12:20", ""]
  expect shown(tab, ".headline") == "You can go home at 16:30"
  expect shown(tab, ".verdict p").contains("allows for 10m of required break")
  for button in ["Undo", "Call it a day"] { tab.click(button) }
  expect times(tab) == ["08:00", "", "", "12:00"]
  expect shown(tab, ".headline") == "Done for today: −4h"
}

test "starting before a start that's typed ahead leaves just the new start" {
  tab = open_day(Entry { shift: running([800, 1200, 1230]) }, 750)
  expect buttons(tab) == "Start now"
  tab.click("Start now")
  expect shown(tab, ".toast").starts_with("Dropped 08:00, 12:00 and 12:30, which")
  expect times(tab) == ["07:50", "", "", ""]
}

test "around each typed time, the buttons suit the minute, work, and name what they drop" {
  set_time_limit(120s)
  typed = [800, 810, 820, 830][..each(1..=4)]
  tab = open_day(if typed.size == 4 { worked(typed) } else { Entry { shift: running(typed) } }, 758)
  before = every_field(tab)
  var now = 758
  for later in [759, 800, 809, 810, 819, 820, 829, 830, 831] {
    wait(1m * (at(later) - at(now)))
    now = later
    passed = typed.count(time => time <= now)
    expected = ["Start now", at_work, on_break, at_work, "Start again"][passed]
    expect buttons(tab) == expected
    for label in expected.split_text(" | ") {
      tab.press_in(label, "enter")
      expect buttons(tab) == buttons_after(label)
      for i, time in typed {
        expect shown(tab, ".toast").contains(before[i]) == (time > now)
        if time != now { expect every_field(tab).has(before[i]) == (time < now) }
      }

      tab.click("Undo")
      expect every_field(tab) == before and tab.is_disabled("Undo")
    }
  }
}
