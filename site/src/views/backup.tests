import json
import test_tabs { BrowserTab, TabStorageArea, css, open_tab }
import ../pages {
  balance, busy_week, choose_backup, erase_unheard, log_key, open_with, shown, store_log,
  store_text, wrapped,
}
import ../rules/fixtures { full_time_from, march }

with test_tabs

fn stores_anywhere(tab: BrowserTab, word: Str) -> Bool {
  TabStorageArea.all.any(
    area => tab.stored_keys(area).any(key => tab.stored(area, key)?.contains(word) else false)
  )
}

test "a backup restores in another browser, and asks before it replaces a log" {
  tab = open_with(busy_week())
  tab.click("Settings")
  tab.click("Backup")
  other = open_tab("/", browser: "phone")
  (answer, expected) = each(("", "+10h"), ("Replace", "+10h"), ("Cancel", "0h"))
  if answer != "" {
    for button in ["Start my log", "Settings"] { other.click(button) }
  }

  choose_backup(other, tab.downloads()[0].body)
  if answer != "" {
    for button in [answer, "Overview"] { other.click(button) }
  }

  expect balance(other) == expected
}

test "a file that isn't a sound backup changes nothing" {
  tab = open_with(busy_week())
  tab.click("Settings")
  tab.click("Backup")
  out_of_order = tab.downloads()[0].text().replace("[600,645]", "[645,600]")
  var log = busy_week()
  log.first_contract.daily_maximum = 61
  too_low = json.encode(log).replace(`"daily_maximum":61`, `"daily_maximum":59`)
  choose_backup(tab, each(out_of_order, too_low, "\{}", "hello"))
  expect shown(tab, ".toast").starts_with("That file isn’t a backup")
  expect tab.is_disabled("Undo")
}

test "a backup is restored even if another tab erases the log while she's being asked" {
  (first, second) = (open_tab("/"), open_tab("/"))
  for button in ["Start my log", "Settings"] { first.click(button) }
  choose_backup(first, json.encode(busy_week()))
  for button in ["Settings", "Erase everything", "Erase"] { second.click(button) }
  first.click("Replace")
  expect balance(second) == "+10h"
}

test "whatever a tab believes, a backup is never dropped in silence, or replaces a log unasked" {
  (is_log_shown, is_log_saved) = (each(false, true), each(false, true))
  tab = open_tab("/")
  if is_log_shown {
    for button in ["Start my log", "Settings"] { tab.click(button) }
  }

  erase_unheard(tab)
  if is_log_saved { store_log(tab, full_time_from(march(1)), is_heard: false) }
  choose_backup(tab, json.encode(busy_week()))

  // Finding a log takes her off the first screen, and Stet withdraws a question whose screen has
  // gone.
  if is_log_saved and not is_log_shown {
    expect tab.has_text(css("body"), "This page changed before you could answer")
    expect balance(tab) == "0h"
    return
  }

  expect tab.is_visible("Replace") == is_log_saved
  if is_log_saved { tab.click("Replace") }
  tab.reload()
  expect balance(tab) == "+10h"
}

test "the timesheet has each counted day" {
  tab = open_with(busy_week())
  tab.click("Settings")
  tab.click("Timesheet (CSV)")
  expect tab.downloads()[0].text().replace("\"", "").lines()[1..] == [
    "2027-02-22,Work,Work,08:00 12:00 12:30 17:30,540,0,0,480,0,600,,0",
    "2027-02-23,Work,Work,08:00 12:00 12:20 16:10,470,10,0,480,0,580,,0",
    "2027-02-24,Public holiday,Public holiday,,0,0,480,480,0,580,,0",
    "2027-02-25,Work,Paid leave,08:00 12:10,250,0,240,480,0,590,Dentist,0",
    "2027-02-26,Paid leave,Paid leave,,0,0,480,480,0,590,,0",
    "2027-02-27,Work,Work,10:00 10:45,45,0,0,0,0,635,,0",
    "2027-02-28,Work,Work,,0,0,0,0,35,600,,0",
  ]
}

test "a saved log that can't be read is offered for download" {
  tab = open_tab("/")
  store_text(tab, "damaged")
  tab.reload()
  tab.click("Download it")
  expect tab.downloads()[0].text() == "damaged"
  tab.click("Start my log")
  tab.reload()
  expect balance(tab) == "0h"
}

test "erasing asks first" {
  tab = open_with(busy_week())
  answer = each("Cancel", "Erase")
  for button in ["Settings", "Erase everything", answer] { tab.click(button) }
  tab.reload()
  expect tab.is_visible("Start my log") == (answer == "Erase")
}

test "erasing also removes the copy of a log that couldn't be read" {
  tab = open_tab("/")
  store_text(tab, "damaged")
  for button in ["Start my log", "Settings", "Erase everything"] { tab.click(button) }
  expect tab.stored(:unsent, "{log_key}.unread") == "damaged"
  tab.click("Erase")
  expect tab.stored(:unsent, "{log_key}.unread") is none
}

test "whatever was saved, nothing of it is left in any storage once she has erased it" {
  sound = wrapped(json.encode(busy_week()))
  cut_short = sound.first_bytes(sound.size - 1)
  from_newer_page = cut_short + `,"theme":"dark"}`
  tab = open_tab("/")
  store_text(tab, each(sound, from_newer_page, cut_short))
  if tab.is_visible("Start my log") { tab.click("Start my log") }
  if each(false, true) { tab.click("Start now") }
  for button in ["Settings", "Erase everything"] { tab.click(button) }
  expect stores_anywhere(tab, "Dentist")
  tab.click("Erase")
  tab.reload()
  expect not stores_anywhere(tab, "Dentist") and not stores_anywhere(tab, "stamps")
}
