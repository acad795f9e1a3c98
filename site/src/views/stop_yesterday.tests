import test_tabs { BrowserTab, css, wait }
import time { Date }
import ../pages { balance, erase_unheard, open_at, shown, store_log, stored_log }
import ../rules/fixtures { at, full_time_from, march, running, worked }
import ./today_pages { buttons, expect_no_field_moves, saved_times, type_and_tab }

with test_tabs

const yesterdays_stop = "Stop yesterday's shift now"

fn night_after(date: Date, typed: [Int], now: Int = 30, opening: i16 = 0) -> BrowserTab {
  var log = full_time_from(date, opening: opening)
  log.set_shift(date, running(typed))
  open_at(date.plus_days(1) else panic("2027 goes on"), at(now), log)
}

test "yesterday's shift can be stopped after midnight, and one Undo takes that back" {
  tab = night_after(march(1), [1600])
  expect balance(tab) == "−8h" and tab.count(css(".gaps")) == 1
  tab.click(yesterdays_stop)
  expect stored_log(tab)?.entry_on(march(1)) == worked([1600, 2430]) and saved_times(tab) is none
  expect balance(tab) == "0h" and tab.count(css(".gaps")) == 0 and buttons(tab) == "Start now"
  tab.click("Undo")
  expect balance(tab) == "−8h" and tab.is_disabled("Undo") and tab.is_visible(yesterdays_stop)
}

test "stopping yesterday leaves what she's typing for today" {
  tab = night_after(march(1), [1600])
  type_and_tab(tab, "Stopped", "17")
  tab.click(yesterdays_stop)
  expect balance(tab) == "0h" and tab.value("Stopped") == "17" and shown(tab, ".toast") == ""
  expect shown(tab, ".unsaved") == "Not saved yet. Type when you started."
}

test "stopping yesterday from a break ends it where the break began" {
  tab = night_after(march(1), [1600, 2300])
  tab.click(yesterdays_stop)
  expect stored_log(tab)?.entry_on(march(1)) == worked([1600, 2300]) and balance(tab) == "−1h 30m"
}

test "stopping yesterday drops its times that were typed ahead, and says so" {
  tab = night_after(march(1), [1600, 2500, 2530])
  tab.click(yesterdays_stop)
  expect stored_log(tab)?.entry_on(march(1)) == worked([1600, 2430])
  expect shown(tab, ".toast").starts_with("Dropped 25:00 and 25:30, which you had typed ahead.")
}

test "yesterday can be stopped until 06:00, or until today has a start" {
  tab = night_after(march(1), [1600], now: 559)
  expect tab.is_visible(yesterdays_stop)
  if each(false, true) { wait(1m) } else { tab.click("Start now") }
  expect not tab.is_visible(yesterdays_stop) and balance(tab) == "−8h"
}

test "a shift that's stopped in the next month counts in its own" {
  tab = night_after(march(31), [1500], opening: 600)
  for button in [yesterdays_stop, "Previous month"] { tab.click(button) }
  expect shown(tab, ".sum dd") == "+10h | 8h 45m | 8h | 45m | +10h"
}

test "yesterday can be stopped on a weekend, or on a day that's wholly off" {
  var log = full_time_from(march(5))
  log.set_shift(march(5), running([1600]))
  if each(false, true) { log.mark(march(6), :holiday, :holiday) }
  tab = open_at(march(6), at(30), log)
  tab.click(yesterdays_stop)
  expect stored_log(tab)?.entry_on(march(5)) == worked([1600, 2430])
}

test "a tab that slept through another's stop can't stop yesterday again, and says so" {
  tab = night_after(march(1), [1600])
  var newer = full_time_from(march(1))
  newer.write(march(1), worked([1600, 2600]))
  store_log(tab, newer, is_heard: false)
  tab.click(yesterdays_stop)
  expect stored_log(tab) == newer
  expect shown(tab, ".toast").starts_with("Yesterday’s shift can no longer be stopped here.")
}

test "yesterday can't be stopped in a log that another tab has erased, and the page says so" {
  tab = night_after(march(1), [1600])
  erase_unheard(tab)
  tab.click(yesterdays_stop)
  expect stored_log(tab) is none
  expect shown(tab, ".toast")
    == "Yesterday’s shift can no longer be stopped here. Nothing was changed. ×"
}

test "a typed start takes the button for yesterday away, but moves no field" {
  tab = night_after(march(1), [1600])
  tab.resize(each(1280, 960, 390, 360), 800)
  expect not tab.overflows_horizontally(css("html"))
  expect_no_field_moves(tab, "Started", "0:15", "tab")
  expect not tab.is_visible(yesterdays_stop)
}
