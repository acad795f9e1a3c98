import json
import test_tabs { BrowserTab, css, open_tab }
import ../pages {
  balance, busy_week, choose_backup, open_at, open_with, shown, store_log, store_text, stored_text,
  use_real_browser, wrapped,
}
import ../rules/fixtures { at, full_time_from, long_week, march }

with test_tabs

fn preferences(tab: BrowserTab) -> (Text, Text) {
  (tab.value("Usual extra a day"), tab.value("Notice"))
}

fn starting_point(tab: BrowserTab) -> (Text, Text) {
  (tab.value("Count from"), tab.value("Balance before that day"))
}

fn newest_toast(tab: BrowserTab) -> Text { tab.texts(css(".toast")).first() else "" }

fn two_tabs_of_settings() -> (BrowserTab, BrowserTab) {
  (first, second) = (open_with(full_time_from(march(1))), open_tab("/"))
  for tab in [first, second] { tab.click("Settings") }
  (first, second)
}

test "moving the start leaves earlier days out, but keeps them" {
  tab = open_with(busy_week())
  for (start, opening, expected) in [("2027-02-25", "-1", "−5m"), ("2027-02-22", "", "+1h 35m")] {
    tab.click("Settings")
    tab.type("Count from", start)
    tab.type("Balance before that day", opening)
    tab.click("Save starting point")
    tab.click("Overview")
    expect balance(tab) == expected
  }
}

test "a length that could mean two things changes no setting" {
  tab = open_with(busy_week())
  tab.click("Settings")
  tab.type("Balance before that day", "-3.20")
  tab.click("Save starting point")
  expect shown(tab, ".alert").contains("Type -3:20 for hours and minutes, or -3.20h")
  tab.click(each("Edit", "Add a change"))
  tab.type("Monday", "7.30")
  tab.click("Save")
  expect shown(tab, "dialog .alert").contains("Type 7:30 for hours and minutes, or 7.30h")
  expect stored_text(tab) == wrapped(json.encode(busy_week()))
}

test "her extra and her notice are saved and undoable, and change no statement" {
  tab = open_at(march(8), at(900), long_week())
  tab.click("History")
  statements = shown(tab, "#statements tbody tr")
  expect statements.contains("March 2027 forecast +5h 186h 19m 184h 0h +7h 19m")
  tab.click("Settings")
  tab.type("Usual extra a day", "1:30")
  tab.type("Notice", "7")
  for button in ["Save extra and notice", "Undo"] { tab.click(button) }
  expect preferences(tab) == ("", "1")
  tab.click("Redo")
  tab.reload()
  expect balance(tab) == "+7h 19m"
  tab.click("History")
  expect shown(tab, "#statements tbody tr") == statements
  tab.click("Settings")
  expect preferences(tab) == ("1h 30m", "7") and shown(tab, "#measured") == "Measured: 27m"
}

test "an extra or a notice that's refused saves neither" {
  (field, text, reason) = each(
    ("Notice", "22", "from 0 to 21"),
    ("Notice", "-1", "from 0 to 21"),
    ("Notice", "1.5", "a whole number"),
    ("Usual extra a day", "4:01", "from 0h to 4h"),
    ("Usual extra a day", "0.30", "Type 0:30 for hours and minutes"),
  )
  tab = open_with(busy_week())
  tab.click("Settings")
  for each_field in ["Usual extra a day", "Notice"] { tab.type(each_field, "2") }
  tab.type(field, text)
  tab.click("Save extra and notice")
  expect shown(tab, ".alert").contains(reason) and tab.is_disabled("Undo")
}

test "a new log, an old log and an old backup have a day's notice, and no extra or maximum" {
  old_log =
    `{"start":"2027-03-01","opening":90,"first_contract":{"hours":[480,480,480,480,480,0,0],`
      + `"breaks":{"rules":[],"is_phased":false},"carryover_limit":600},`
      + `"contract_changes":{},"entries":{}}`
  tab = open_tab("/")
  match each("new", "saved", "backup") {
    "new" => tab.click("Start my log")
    "saved" => store_text(tab, wrapped(old_log))
    else => choose_backup(tab, old_log)
  }

  tab.click("Settings")
  expect preferences(tab) == ("", "1")
  tab.click("Edit")
  expect tab.value("Daily maximum") == ""
}

test "a typed balance outlasts another tab's save, is refused, and can be typed again" {
  (first, second) = two_tabs_of_settings()
  first.type("Balance before that day", "+3:20")
  second.type("Count from", "2027-03-02")
  second.click("Save starting point")
  expect starting_point(first) == ("2027-03-01", "+3:20")
  first.click("Save starting point")
  expect newest_toast(first).starts_with("Another tab has changed the starting point")
  expect starting_point(first) == ("2027-03-02", "0h")
  first.type("Balance before that day", "+3:20")
  first.click("Save starting point")
  expect newest_toast(first).starts_with("The starting point is saved.")
  for tab in [first, second] { expect starting_point(tab) == ("2027-03-02", "+3h 20m") }
}

test "a typed extra outlasts another tab's save, is refused, and can be typed again" {
  (first, second) = two_tabs_of_settings()
  first.type("Usual extra a day", "30m")
  second.type("Notice", "5")
  second.click("Save extra and notice")
  expect preferences(first) == ("30m", "1")
  first.click("Save extra and notice")
  expect newest_toast(first).starts_with("Another tab has changed your extra or notice")
  expect preferences(first) == ("", "5")
  first.type("Usual extra a day", "30m")
  first.click("Save extra and notice")
  expect newest_toast(first).starts_with("Your extra and notice are saved.")
  for tab in [first, second] { expect preferences(tab) == ("30m", "5") }
}

test "a form that she has typed in outlasts her own Undo, and the other form follows it" {
  tab = open_with(full_time_from(march(1)))
  tab.click("Settings")
  tab.type("Notice", "5")
  tab.type("Balance before that day", "2")
  for button in ["Save extra and notice", "Save starting point"] { tab.click(button) }
  tab.type("Balance before that day", "2h")
  for _ in 0..2 { tab.click("Undo") }
  expect starting_point(tab) == ("2027-03-01", "2h") and preferences(tab) == ("", "1")
  tab.click("Save starting point")
  expect newest_toast(tab).contains("or Undo or a restore has. Yours wasn’t saved.")
  expect starting_point(tab) == ("2027-03-01", "0h")
}

test "what she has typed outlasts a restore, and is then refused" {
  var backup = full_time_from(march(1), opening: 120)
  backup.preferences.notice = 5
  tab = open_with(full_time_from(march(1)))
  tab.click("Settings")
  tab.type("Balance before that day", "+3:20")
  choose_backup(tab, json.encode(backup))
  tab.click("Replace")
  expect preferences(tab) == ("", "5") and starting_point(tab) == ("2027-03-01", "+3:20")
  tab.click("Save starting point")
  expect newest_toast(tab)
    == "Another tab has changed the starting point, or Undo or a restore has. Yours wasn’t saved. ×"
  expect starting_point(tab) == ("2027-03-01", "+2h")
}

test "leaving the screen drops what she has typed, and saves none of it" {
  tab = open_with(full_time_from(march(1)))
  tab.click("Settings")
  tab.type("Balance before that day", "+3:20")
  tab.type("Notice", "5")
  for screen in ["Overview", "Settings"] { tab.click(screen) }
  expect starting_point(tab) == ("2027-03-01", "0h") and preferences(tab) == ("", "1")
  expect tab.is_disabled("Undo")
}

test "a date that's refused by Enter gives way to the saved one, though it has the focus" {
  tab = open_with(full_time_from(march(1)))
  tab.click("Settings")
  use_real_browser(tab)
  tab.type("Count from", "2027-02-22")
  store_log(tab, full_time_from(march(2)))
  tab.press("enter")
  expect newest_toast(tab).starts_with("Another tab has changed the starting point")
  expect starting_point(tab) == ("2027-03-02", "0h")
}
