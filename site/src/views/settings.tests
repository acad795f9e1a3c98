import json
import test_tabs { BrowserTab, TabStorageArea, css, open_tab }
import ../pages { balance, busy_week, open_at, open_with, shown, store_log }
import ../rules/fixtures { at, full_time_from, long_week, march }

with test_tabs

test "moving the start leaves earlier days out, but keeps them" {
  tab = open_with(busy_week())
  for (start, opening, expected) in [("2027-02-25", "-1", "−5m"), ("2027-02-22", "", "+1h 35m")] {
    tab.click("Settings")
    tab.type("Count from", start)
    tab.type("Balance before that day", opening)
    tab.click("Save starting point")
    tab.click("Overview")
    expect balance(tab) == expected
  }
}

test "a backup restores in another browser, and asks before it replaces a log" {
  tab = open_with(busy_week())
  tab.click("Settings")
  tab.click("Backup")
  other = open_tab("/", browser: "phone")
  other.add_file("backup.json", "application/json", tab.downloads()[0].body)
  (answer, expected) = each(("", "+10h"), ("Replace", "+10h"), ("Cancel", "0h"))
  if answer != "" {
    for button in ["Start my log", "Settings"] { other.click(button) }
  }

  other.type(css("input[type=file]"), "backup.json")
  if answer != "" {
    for button in [answer, "Overview"] { other.click(button) }
  }

  expect balance(other) == expected
}

test "a file that isn't a sound backup changes nothing" {
  tab = open_with(busy_week())
  tab.click("Settings")
  tab.click("Backup")
  out_of_order = tab.downloads()[0].text().replace("[600,645]", "[645,600]")
  var log = busy_week()
  log.first_contract.daily_maximum = 61
  too_low = json.encode(log).replace(`"daily_maximum":61`, `"daily_maximum":59`)
  tab.add_file("bad.json", "application/json", each(out_of_order, too_low, "\{}", "hello").bytes)
  tab.type(css("input[type=file]"), "bad.json")
  expect shown(tab, ".toast").starts_with("That file isn’t a backup")
  expect tab.is_disabled("Undo")
}

test "the timesheet has each counted day" {
  tab = open_with(busy_week())
  tab.click("Settings")
  tab.click("Timesheet (CSV)")
  expect tab.downloads()[0].text().replace("\"", "").lines()[1..] == [
    "2027-02-22,Work,Work,08:00 12:00 12:30 17:30,540,0,0,480,0,600,,0",
    "2027-02-23,Work,Work,08:00 12:00 12:20 16:10,470,10,0,480,0,580,,0",
    "2027-02-24,Public holiday,Public holiday,,0,0,480,480,0,580,,0",
    "2027-02-25,Work,Paid leave,08:00 12:10,250,0,240,480,0,590,Dentist,0",
    "2027-02-26,Paid leave,Paid leave,,0,0,480,480,0,590,,0",
    "2027-02-27,Work,Work,10:00 10:45,45,0,0,0,0,635,,0",
    "2027-02-28,Work,Work,,0,0,0,0,35,600,,0",
  ]
}

test "erasing asks first" {
  tab = open_with(busy_week())
  answer = each("Cancel", "Erase")
  for button in ["Settings", "Erase everything", answer] { tab.click(button) }
  tab.reload()
  expect tab.is_visible("Start my log") == (answer == "Erase")
}

test "a saved log that can't be read is offered for download" {
  tab = open_tab("/")
  tab.store(:unsent, "flexible-hours", "damaged")
  tab.reload()
  tab.click("Download it")
  expect tab.downloads()[0].text() == "damaged"
  tab.click("Start my log")
  tab.reload()
  expect balance(tab) == "0h"
}

test "erasing also removes the copy of a log that couldn't be read" {
  tab = open_tab("/")
  tab.store(:unsent, "flexible-hours", "damaged")
  for button in ["Start my log", "Settings", "Erase everything"] { tab.click(button) }
  expect tab.stored(:unsent, "flexible-hours.unread") == "damaged"
  tab.click("Erase")
  expect tab.stored(:unsent, "flexible-hours.unread") is none
}

fn stores_anywhere(tab: BrowserTab, word: Str) -> Bool {
  TabStorageArea.all.any(
    area => tab.stored_keys(area).any(key => tab.stored(area, key)?.contains(word) else false)
  )
}

test "whatever was saved, nothing of it is left in any storage once she has erased it" {
  log = json.encode(busy_week())
  sound = "\{\"log\":{log}}"
  from_newer_page = "\{\"log\":{log},\"theme\":\"dark\"}"
  cut_short = "\{\"log\":{log}"
  tab = open_tab("/")
  tab.store(:unsent, "flexible-hours", each(sound, from_newer_page, cut_short))
  if tab.is_visible("Start my log") { tab.click("Start my log") }
  if each(false, true) { tab.click("Start now") }
  for button in ["Settings", "Erase everything"] { tab.click(button) }
  expect stores_anywhere(tab, "Dentist")
  tab.click("Erase")
  tab.reload()
  expect not stores_anywhere(tab, "Dentist") and not stores_anywhere(tab, "stamps")
}

test "a backup is restored even if another tab erases the log while she's being asked" {
  (first, second) = (open_tab("/"), open_tab("/"))
  for button in ["Start my log", "Settings"] { first.click(button) }
  choose_backup(first)
  for button in ["Settings", "Erase everything", "Erase"] { second.click(button) }
  first.click("Replace")
  expect balance(second) == "+10h"
}

fn choose_backup(tab: BrowserTab) {
  tab.add_file("backup.json", "application/json", json.encode(busy_week()).bytes)
  tab.type(css("input[type=file]"), "backup.json")
}

test "whatever a tab believes, a backup is never dropped in silence, or replaces a log unasked" {
  (is_log_shown, is_log_saved) = (each(false, true), each(false, true))
  tab = open_tab("/")
  if is_log_shown {
    for button in ["Start my log", "Settings"] { tab.click(button) }
  }

  tab.store(:unsent, "flexible-hours", none, is_heard: false)
  if is_log_saved { store_log(tab, full_time_from(march(1)), is_heard: false) }
  choose_backup(tab)

  // Finding a log takes her off the first screen, and Stet withdraws a question whose screen has
  // gone.
  if is_log_saved and not is_log_shown {
    expect tab.has_text(css("body"), "This page changed before you could answer")
    expect balance(tab) == "0h"
    return
  }

  expect tab.is_visible("Replace") == is_log_saved
  if is_log_saved { tab.click("Replace") }
  tab.reload()
  expect balance(tab) == "+10h"
}

test "a length that could mean two things changes no setting" {
  tab = open_with(busy_week())
  tab.click("Settings")
  tab.type("Balance before that day", "-3.20")
  tab.click("Save starting point")
  expect shown(tab, ".alert").contains("Type -3:20 for hours and minutes, or -3.20h")
  tab.click(each("Edit", "Add a change"))
  tab.type("Monday", "7.30")
  tab.click("Save")
  expect shown(tab, "dialog .alert").contains("Type 7:30 for hours and minutes, or 7.30h")
  expect tab.stored(:unsent, "flexible-hours") == "\{\"log\":{json.encode(busy_week())}}"
}

fn preferences(tab: BrowserTab) -> (Text, Text) {
  (tab.value("Usual extra a day"), tab.value("Notice"))
}

test "her extra and her notice are saved and undoable, and change no statement" {
  tab = open_at(march(8), at(900), long_week())
  tab.click("History")
  statements = shown(tab, "#statements tbody tr")
  expect statements.contains("March 2027 forecast +5h 186h 19m 184h 0h +7h 19m")
  tab.click("Settings")
  tab.type("Usual extra a day", "1:30")
  tab.type("Notice", "7")
  for button in ["Save extra and notice", "Undo"] { tab.click(button) }
  expect preferences(tab) == ("", "1")
  tab.click("Redo")
  tab.reload()
  expect balance(tab) == "+7h 19m"
  tab.click("History")
  expect shown(tab, "#statements tbody tr") == statements
  tab.click("Settings")
  expect preferences(tab) == ("1h 30m", "7") and shown(tab, "#measured") == "Measured: 27m"
}

test "an extra or a notice that's refused saves neither" {
  (field, text, reason) = each(
    ("Notice", "22", "from 0 to 21"),
    ("Notice", "-1", "from 0 to 21"),
    ("Notice", "1.5", "a whole number"),
    ("Usual extra a day", "4:01", "from 0h to 4h"),
    ("Usual extra a day", "0.30", "Type 0:30 for hours and minutes"),
  )
  tab = open_with(busy_week())
  tab.click("Settings")
  for each_field in ["Usual extra a day", "Notice"] { tab.type(each_field, "2") }
  tab.type(field, text)
  tab.click("Save extra and notice")
  expect shown(tab, ".alert").contains(reason) and tab.is_disabled("Undo")
}

test "a new log, an old log and an old backup have a day's notice, and no extra or maximum" {
  old_log =
    `{"start":"2027-03-01","opening":90,"first_contract":{"hours":[480,480,480,480,480,0,0],`
      + `"breaks":{"rules":[],"is_phased":false},"carryover_limit":600},`
      + `"contract_changes":{},"entries":{}}`
  tab = open_tab("/")
  match each("new", "saved", "backup") {
    "new" => tab.click("Start my log")
    "saved" => tab.store(:unsent, "flexible-hours", "\{\"log\":{old_log}}")
    else => {
      tab.add_file("backup.json", "application/json", old_log.bytes)
      tab.type(css("input[type=file]"), "backup.json")
    }
  }

  tab.click("Settings")
  expect preferences(tab) == ("", "1")
  tab.click("Edit")
  expect tab.value("Daily maximum") == ""
}

fn starting_point(tab: BrowserTab) -> (Text, Text) {
  (tab.value("Count from"), tab.value("Balance before that day"))
}

fn newest_toast(tab: BrowserTab) -> Text { tab.texts(css(".toast")).first() else "" }

fn two_tabs_of_settings() -> (BrowserTab, BrowserTab) {
  (first, second) = (open_with(full_time_from(march(1))), open_tab("/"))
  for tab in [first, second] { tab.click("Settings") }
  (first, second)
}

test "a typed balance outlasts another tab's save, is refused, and can be typed again" {
  (first, second) = two_tabs_of_settings()
  first.type("Balance before that day", "+3:20")
  second.type("Count from", "2027-03-02")
  second.click("Save starting point")
  expect starting_point(first) == ("2027-03-01", "+3:20")
  first.click("Save starting point")
  expect newest_toast(first).starts_with("Another tab has changed the starting point")
  expect starting_point(first) == ("2027-03-02", "0h")
  first.type("Balance before that day", "+3:20")
  first.click("Save starting point")
  expect newest_toast(first).starts_with("The starting point is saved.")
  for tab in [first, second] { expect starting_point(tab) == ("2027-03-02", "+3h 20m") }
}

test "a typed extra outlasts another tab's save, is refused, and can be typed again" {
  (first, second) = two_tabs_of_settings()
  first.type("Usual extra a day", "30m")
  second.type("Notice", "5")
  second.click("Save extra and notice")
  expect preferences(first) == ("30m", "1")
  first.click("Save extra and notice")
  expect newest_toast(first).starts_with("Another tab has changed your extra or notice")
  expect preferences(first) == ("", "5")
  first.type("Usual extra a day", "30m")
  first.click("Save extra and notice")
  expect newest_toast(first).starts_with("Your extra and notice are saved.")
  for tab in [first, second] { expect preferences(tab) == ("30m", "5") }
}

test "a form that she has typed in outlasts her own Undo, and the other form follows it" {
  tab = open_with(full_time_from(march(1)))
  tab.click("Settings")
  tab.type("Notice", "5")
  tab.type("Balance before that day", "2")
  for button in ["Save extra and notice", "Save starting point"] { tab.click(button) }
  tab.type("Balance before that day", "2h")
  for _ in 0..2 { tab.click("Undo") }
  expect starting_point(tab) == ("2027-03-01", "2h") and preferences(tab) == ("", "1")
  tab.click("Save starting point")
  expect newest_toast(tab).contains("or Undo or a restore has. Yours wasn’t saved.")
  expect starting_point(tab) == ("2027-03-01", "0h")
}

test "a date that's refused by Enter gives way to the saved one, though it has the focus" {
  tab = open_with(full_time_from(march(1)))
  tab.click("Settings")

  // A real browser holds a date that's being typed.
  _ = tab.bounding_box("Count from")
  tab.type("Count from", "2027-02-22")
  store_log(tab, full_time_from(march(2)))
  tab.press("enter")
  expect newest_toast(tab).starts_with("Another tab has changed the starting point")
  expect starting_point(tab) == ("2027-03-02", "0h")
}
