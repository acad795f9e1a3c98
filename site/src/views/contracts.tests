import test_tabs { css, in_row, open_tab }
import ../pages { balance, busy_week, choose_backup, open_at, open_with, shown, tile }
import ../rules/fixtures {
  april, at, capped_from, full_time_from, long_day, march, part_time, worked,
}

with test_tabs

test "a move to part time changes what's owed from its day on" {
  tab = open_with(busy_week())
  tab.click("Settings")
  tab.click("Add a change")
  tab.type("In force from", "2027-02-23")
  for day in ["Monday", "Tuesday", "Wednesday", "Thursday"] { tab.type(day, "6") }
  tab.type("Friday", "")
  tab.click("Remove rule 1")
  tab.type("Carryover limit", "5")
  tab.click("Save")
  expect shown(tab, "article.current")
    == "From 23 February 2027 In force Edit Mon 6h Tue 6h Wed 6h Thu 6h Week 24h "
      + "The minimum break is 45m after 9h. At most 5h carries over."
  tab.click("Overview")
  tab.click("Previous month")

  // The days are credited 9h, 7h 50m, 6h, 4h 10m and 3h, nothing, and 45m.
  expect shown(tab, ".sum dd") == "+9h | 30h 45m | 26h | 8h 45m | +5h"
}

test "a change can be moved or removed, but can't land on another" {
  var log = busy_week()
  log.change_contract(april(1), part_time)
  tab = open_with(log)
  tab.click("Settings")
  tab.click("Add a change")
  tab.click("Save")
  expect shown(tab, "dialog .alert").starts_with("Another change takes effect on that day.")
  tab.click("Cancel")
  tab.click(in_row("From 1 April 2027", "Edit"))
  tab.type("In force from", "2027-05-01")
  tab.click("Save")
  expect shown(tab, "article h3") == "From 1 May 2027 | First contract"
  expect shown(tab, ".total dd") == "24h | 40h"
  tab.click(in_row("From 1 May 2027", "Edit"))
  tab.click("Remove change")
  expect shown(tab, "article h3") == "First contract"
}

test "correcting the first contract gives back what it had forfeited" {
  tab = open_with(busy_week())
  tab.click("Settings")
  tab.click(in_row("First contract", "Edit"))
  tab.type("Carryover limit", "")
  tab.click("Save")
  tab.click("Overview")
  expect balance(tab) == "+10h 35m"
}

test "a contract may have no break rules and no carryover limit" {
  tab = open_with(full_time_from(march(1), opening: 600))
  expect shown(tab, "#balance .muted") == "Exactly at March’s carryover limit of 10h."
  for button in ["Settings", "Edit"] { tab.click(button) }
  tab.type("Carryover limit", "")
  for button in ["Remove rule 2", "Remove rule 1", "Save"] { tab.click(button) }
  expect shown(tab, "article p") == "No break is required. Everything carries over."
  tab.click("Overview")
  expect shown(tab, "#balance .muted") == "There’s no carryover limit this month."
  expect shown(tab, ".headline") == "Start now, go home at 17:00"
}

test "phasing the deduction in takes only the time beyond the rule's hours" {
  var log = full_time_from(march(1))
  log.write(march(1), worked([800, 1410]))
  tab = open_at(march(2), at(900), log)
  expect balance(tab) == "−2h 20m"
  for target in ["Settings", "Edit", css("dialog [type=checkbox]"), "Save"] { tab.click(target) }
  expect shown(tab, "article p")
    .starts_with("The minimum break is 30m after 6h and 45m after 9h, phased in.")
  tab.click("Overview")
  expect balance(tab) == "−2h"
}

test "a change can't be added before the log's first day, or moved there" {
  var log = full_time_from(march(2))
  log.change_contract(april(1), part_time)
  tab = open_at(march(2), at(900), log)
  tab.click("Settings")
  tab.click(each("Add a change", in_row("From 1 April 2027", "Edit")))
  for date in ["1927-04-01", "2027-03-01"] {
    tab.type("In force from", date)
    tab.click("Save")
    expect shown(tab, "dialog .alert").starts_with("Your log begins on 2 March 2027.")
    expect shown(tab, "article h3") == "From 1 April 2027 | First contract"
  }

  tab.type("In force from", "2027-03-02")
  tab.click("Save")
  expect shown(tab, "article.current h3") == "From 2 March 2027"
}

test "a change that a later start leaves behind still applies, and can be corrected or removed" {
  var log = full_time_from(march(2))
  log.change_contract(march(2), part_time)
  tab = open_at(march(2), at(900), log)
  tab.click("Settings")
  tab.type("Count from", "2027-03-08")
  for button in ["Save starting point", in_row("From 2 March 2027", "Edit")] { tab.click(button) }
  tab.type("Monday", "5")
  tab.type("In force from", "2027-03-07")
  tab.click("Save")
  expect shown(tab, "dialog .alert").starts_with("Your log begins on 8 March 2027.")
  tab.type("In force from", "2027-03-02")
  for button in ["Save", "Overview"] { tab.click(button) }
  expect shown(tab, tile(march(8))) == "Monday 8 5h due"
  for button in ["Settings", in_row("From 2 March 2027", "Edit"), "Remove change", "Overview"] {
    tab.click(button)
  }

  expect shown(tab, tile(march(8))) == "Monday 8 8h due"
}

test "a new change is suggested for next month, or for the log's first day if that's later" {
  (start, suggested) = each((march(15), "2027-04-01"), (april(12), "2027-04-12"))
  tab = open_with(full_time_from(start))
  for button in ["Settings", "Add a change"] { tab.click(button) }
  expect tab.value("In force from") == suggested
  tab.click("Save")
  expect shown(tab, "article h3").ends_with("April 2027 | First contract")
}

test "a long day is credited the maximum, which can be made blank and brought back" {
  var log = capped_from(march(1))
  log.write(march(1), long_day())
  tab = open_at(march(2), at(900), log)
  expect balance(tab) == "+2h" and shown(tab, ".sum dd") == "0h | 186h | 184h | 0h | +2h"
  tab.click("Settings")
  expect shown(tab, "article p").ends_with("At most 10h carries over. The daily maximum is 10h.")
  tab.click("Edit")
  tab.type("Daily maximum", "")
  tab.click("Save")
  expect shown(tab, "article p").ends_with("At most 10h carries over.")
  tab.click("Overview")
  expect balance(tab) == "+3h 15m"
  tab.click("Undo")
  expect balance(tab) == "+2h"
}

test "each day has its own contract's maximum, and a backup keeps them" {
  var log = capped_from(march(5))
  for day in [5, 8] { log.write(march(day), long_day()) }
  tab = open_at(march(9), at(900), log)
  for button in ["Settings", "Add a change"] { tab.click(button) }
  expect tab.value("Daily maximum") == "10h"
  tab.type("In force from", "2027-03-08")
  for text in ["0", "59m", "24:01", "10.30", "abc"] {
    tab.type("Daily maximum", text)
    tab.click("Save")
    expect shown(tab, "dialog .alert").contains(if text == "10.30" { "10:30" } else { "1h to 24h" })
    expect shown(tab, "article h3") == "First contract"
  }

  tab.type("Daily maximum", "9h")
  for button in ["Save", "Backup", "Overview"] { tab.click(button) }
  expect shown(tab, ".day .signed") == "+2h | +1h" and balance(tab) == "+3h"

  other = open_tab("/", browser: "phone")
  choose_backup(other, tab.downloads()[0].body)
  expect shown(other, ".day .signed") == "+2h | +1h" and balance(other) == "+3h"
}
