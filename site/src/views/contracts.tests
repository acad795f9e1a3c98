import test_tabs { BrowserTab, css, in_row, open_tab }
import time { Date }
import ../dates
import ../forms/typed
import ../pages {
  balance, busy_week, choose_backup, open_at, open_with, shown, store_log, stored_log, tile,
}
import ../rules/breaks { BreakPolicy, BreakRule }
import ../rules/contract { Contract }
import ../rules/fixtures {
  april, at, capped_from, full_time, full_time_from, long_day, march, may, part_time, worked,
}
import ../rules/minutes { DayLength }

with test_tabs

test "a move to part time changes what's owed from its day on" {
  tab = open_with(busy_week())
  tab.click("Settings")
  tab.click("Add a change")
  tab.type("In force from", "2027-02-23")
  for day in ["Monday", "Tuesday", "Wednesday", "Thursday"] { tab.type(day, "6") }
  tab.type("Friday", "")
  tab.click("Remove rule 1")
  tab.type("Carryover limit", "5")
  tab.click("Save")
  expect shown(tab, "article.current")
    == "From 23 February 2027 In force Edit Mon 6h Tue 6h Wed 6h Thu 6h Week 24h "
      + "The minimum break is 45m after 9h. At most 5h carries over."
  tab.click("Overview")
  tab.click("Previous month")

  // The days are credited 9h, 7h 50m, 6h, 4h 10m and 3h, nothing, and 45m.
  expect shown(tab, ".sum dd") == "+9h | 30h 45m | 26h | 8h 45m | +5h"
}

test "a change can be moved or removed, but can't land on another" {
  var log = busy_week()
  log.change_contract(april(1), part_time)
  tab = open_with(log)
  tab.click("Settings")
  tab.click("Add a change")
  tab.click("Save")
  expect shown(tab, "dialog .alert").starts_with("Another change takes effect on that day.")
  tab.click("Cancel")
  tab.click(in_row("From 1 April 2027", "Edit"))
  tab.type("In force from", "2027-05-01")
  tab.click("Save")
  expect shown(tab, "article h3") == "From 1 May 2027 | First contract"
  expect shown(tab, ".total dd") == "24h | 40h"
  tab.click(in_row("From 1 May 2027", "Edit"))
  tab.click("Remove change")
  expect shown(tab, "article h3") == "First contract"
}

test "correcting the first contract gives back what it had forfeited" {
  tab = open_with(busy_week())
  tab.click("Settings")
  tab.click(in_row("First contract", "Edit"))
  tab.type("Carryover limit", "")
  tab.click("Save")
  tab.click("Overview")
  expect balance(tab) == "+10h 35m"
}

test "a contract may have no break rules and no carryover limit" {
  tab = open_with(full_time_from(march(1), opening: 600))
  expect shown(tab, "#balance .muted") == "Exactly at March’s carryover limit of 10h."
  for button in ["Settings", "Edit"] { tab.click(button) }
  tab.type("Carryover limit", "")
  for button in ["Remove rule 2", "Remove rule 1", "Save"] { tab.click(button) }
  expect shown(tab, "article p") == "No break is required. Everything carries over."
  tab.click("Overview")
  expect shown(tab, "#balance .muted") == "There’s no carryover limit this month."
  expect shown(tab, ".headline") == "Start now, go home at 17:00"
}

test "phasing the deduction in takes only the time beyond the rule's hours" {
  var log = full_time_from(march(1))
  log.write(march(1), worked([800, 1410]))
  tab = open_at(march(2), at(900), log)
  expect balance(tab) == "−2h 20m"
  for target in ["Settings", "Edit", css("dialog [type=checkbox]"), "Save"] { tab.click(target) }
  expect shown(tab, "article p")
    .starts_with("The minimum break is 30m after 6h and 45m after 9h, phased in.")
  tab.click("Overview")
  expect balance(tab) == "−2h"
}

test "a change can't be added before the log's first day, or moved there" {
  var log = full_time_from(march(2))
  log.change_contract(april(1), part_time)
  tab = open_at(march(2), at(900), log)
  tab.click("Settings")
  tab.click(each("Add a change", in_row("From 1 April 2027", "Edit")))
  for date in ["1927-04-01", "2027-03-01"] {
    tab.type("In force from", date)
    tab.click("Save")
    expect shown(tab, "dialog .alert").starts_with("Your log begins on 2 March 2027.")
    expect shown(tab, "article h3") == "From 1 April 2027 | First contract"
  }

  tab.type("In force from", "2027-03-02")
  tab.click("Save")
  expect shown(tab, "article.current h3") == "From 2 March 2027"
}

test "a change that a later start leaves behind still applies, and can be corrected or removed" {
  var log = full_time_from(march(2))
  log.change_contract(march(2), part_time)
  tab = open_at(march(2), at(900), log)
  tab.click("Settings")
  tab.type("Count from", "2027-03-08")
  for button in ["Save starting point", in_row("From 2 March 2027", "Edit")] { tab.click(button) }
  tab.type("Monday", "5")
  tab.type("In force from", "2027-03-07")
  tab.click("Save")
  expect shown(tab, "dialog .alert").starts_with("Your log begins on 8 March 2027.")
  tab.type("In force from", "2027-03-02")
  for button in ["Save", "Overview"] { tab.click(button) }
  expect shown(tab, tile(march(8))) == "Monday 8 5h due"
  for button in ["Settings", in_row("From 2 March 2027", "Edit"), "Remove change", "Overview"] {
    tab.click(button)
  }

  expect shown(tab, tile(march(8))) == "Monday 8 8h due"
}

test "a new change is suggested for next month, or for the log's first day if that's later" {
  (start, suggested) = each((march(15), "2027-04-01"), (april(12), "2027-04-12"))
  tab = open_with(full_time_from(start))
  for button in ["Settings", "Add a change"] { tab.click(button) }
  expect tab.value("In force from") == suggested
  tab.click("Save")
  expect shown(tab, "article h3").ends_with("April 2027 | First contract")
}

test "a long day is credited the maximum, which can be made blank and brought back" {
  var log = capped_from(march(1))
  log.write(march(1), long_day())
  tab = open_at(march(2), at(900), log)
  expect balance(tab) == "+2h" and shown(tab, ".sum dd") == "0h | 186h | 184h | 0h | +2h"
  tab.click("Settings")
  expect shown(tab, "article p").ends_with("At most 10h carries over. The daily maximum is 10h.")
  tab.click("Edit")
  tab.type("Daily maximum", "")
  tab.click("Save")
  expect shown(tab, "article p").ends_with("At most 10h carries over.")
  tab.click("Overview")
  expect balance(tab) == "+3h 15m"
  tab.click("Undo")
  expect balance(tab) == "+2h"
}

test "each day has its own contract's maximum, and a backup keeps them" {
  var log = capped_from(march(5))
  for day in [5, 8] { log.write(march(day), long_day()) }
  tab = open_at(march(9), at(900), log)
  for button in ["Settings", "Add a change"] { tab.click(button) }
  expect tab.value("Daily maximum") == "10h"
  tab.type("In force from", "2027-03-08")
  for text in ["0", "59m", "24:01", "10.30", "abc"] {
    tab.type("Daily maximum", text)
    tab.click("Save")
    expect shown(tab, "dialog .alert").contains(if text == "10.30" { "10:30" } else { "1h to 24h" })
    expect shown(tab, "article h3") == "First contract"
  }

  tab.type("Daily maximum", "9h")
  for button in ["Save", "Backup", "Overview"] { tab.click(button) }
  expect shown(tab, ".day .signed") == "+2h | +1h" and balance(tab) == "+3h"

  other = open_tab("/", browser: "phone")
  choose_backup(other, tab.downloads()[0].body)
  expect shown(other, ".day .signed") == "+2h | +1h" and balance(other) == "+3h"
}

const six_hour_days = Contract { ..full_time, hours: [360, 360, 360, 360, 360, 0, 0] }

// It's 10 March.
fn add_change_with_six_hours_from(from: Date) -> BrowserTab {
  var log = full_time_from(march(1))
  log.change_contract(from, six_hour_days)
  tab = open_at(march(10), at(900), log)
  for button in ["Settings", "Add a change"] { tab.click(button) }
  tab
}

fn workdays(tab: BrowserTab) -> List<Text> { dates.weekday_names[..5].map(name => tab.value(name)) }

fn owed_in(tab: BrowserTab, months_ahead: Int) -> Text {
  tab.click("Overview")
  for _ in 0..months_ahead { tab.click("Next month") }
  owed = tab.texts(css(".sum dd"))[2]
  tab.click("Settings")
  owed
}

test "a new change takes the hours of its own date, apart from those that she typed" {
  (friday, owed) = each((none, "132h"), (some("4h"), "122h"))
  tab = add_change_with_six_hours_from(may(1))
  if friday is some(text) { tab.type("Friday", text) }
  tab.type("In force from", "2027-07-01")
  tab.type("Daily maximum", "10h")
  expect workdays(tab) == ["6h", "6h", "6h", "6h", friday else "6h"]
  tab.click("Save")
  expect tab.texts(css("article p"))[0].ends_with("The daily maximum is 10h.")
  expect owed_in(tab, 4) == owed
}

test "a new change that's dated earlier doesn't make her part time too soon" {
  tab = add_change_with_six_hours_from(april(1))
  tab.type("In force from", "2027-03-15")
  tab.type("Daily maximum", "10h")
  expect workdays(tab) == ["8h", "8h", "8h", "8h", "8h"]
  expect shown(tab, ".until").starts_with("These terms apply until 31 March 2027,")
  tab.click("Save")
  expect tab.texts(css("article p")).map(text => text.contains("maximum")) == [false, true, false]
  expect owed_in(tab, 0) == "184h" and owed_in(tab, 1) == "132h"
}

test "an edit stays though it matches a contract on the way, and a blank date moves nothing" {
  tab = add_change_with_six_hours_from(may(1))
  tab.type("Monday", "8h")
  tab.type("Friday", "6h")
  for (date, others) in [("2027-07-01", "6h"), ("", "6h"), ("2027-04-15", "8h"), ("", "8h")] {
    tab.type("In force from", date)
    expect workdays(tab) == ["8h", others, others, others, "6h"]
  }
}

test "redating a saved change keeps its terms" {
  tab = add_change_with_six_hours_from(may(1))
  for target in ["Cancel", in_row("From 1 May 2027", "Edit")] { tab.click(target) }
  tab.type("In force from", "2027-04-01")
  expect workdays(tab) == ["6h", "6h", "6h", "6h", "6h"]
  tab.click("Save")
  expect owed_in(tab, 1) == "132h"
}

test "a contract's form names the day before the next change, apart from the one being moved" {
  (opener, date, last) = each(
    ("Add a change", "2027-03-31", "31 March"),
    ("Add a change", "2027-04-02", "30 April"),
    ("Add a change", "2027-05-02", ""),
    ("Add a change", "", ""),
    (in_row("From 1 April 2027", "Edit"), "2027-03-15", "30 April"),
    (in_row("From 1 May 2027", "Edit"), "2027-03-15", "31 March"),
    (in_row("From 1 May 2027", "Edit"), "2027-04-15", ""),
    (in_row("First contract", "Edit"), "", "31 March"),
  )
  var log = full_time_from(march(1))
  for from in [may(1), april(1)] { log.change_contract(from, part_time) }
  tab = open_with(log)
  for target in ["Settings", opener] { tab.click(target) }
  if tab.is_visible("In force from") { tab.type("In force from", date) }
  expect shown(tab, ".until")
    == if last == "" {
      ""
    } else {
      "These terms apply until {last} 2027, the day before your next change."
    }
}

// What she types is often what another of these contracts has, or what the field already shows.
const three_contracts = [
  full_time,
  Contract {
    hours: [360, 360, 360, 360, 0, 0, 120],
    breaks: BreakPolicy { rules: [BreakRule { after: 300, minimum: 20 }], is_phased: true },
    carryover_limit: 300,
    daily_maximum: 540,
  },
  Contract {
    hours: [240, 480, 240, 0, 360, 240, 0],
    breaks: BreakPolicy { rules: [BreakRule { after: 240, minimum: 15 }] },
    carryover_limit: none,
    daily_maximum: 600,
  },
]

type Pick = Int where 0 <= it < 3
type Weekday = Int where 0 <= it < 7

type Step =
  | date(Pick)
  | blank_date
  | hours(Weekday, Pick)
  | minimum_break
  | removed_rule
  | empty_rule
  | phasing
  | limit(Pick)
  | maximum(Pick)
  | other_tab(Pick)

type Steps = List<Step> where it.size <= 6

fn field_text(amount: Int?) -> Text { amount.map(known => "{known}m") else "" }

test "a new change saves what she edited, and otherwise the terms in force on its date" (
  steps: Steps,
  last_date: Pick,
  unheard: Pick?,
) {
  set_time_limit(120s)
  var log = full_time_from(march(1))
  log.change_contract(april(10), three_contracts[1])
  log.change_contract(may(10), three_contracts[2])
  days = [april(1), april(20), may(20)]
  tab = open_with(log)
  for button in ["Settings", "Add a change"] { tab.click(button) }

  var date: Date? = days[0], followed = copy full_time, hours = Map<Int, DayLength>()
  var breaks: BreakPolicy? = none, limit: Pick? = none, maximum: Pick? = none
  for step in steps + [Step.date(last_date)] {
    var policy = copy breaks else followed.breaks
    match step {
      :date(pick) => {
        date = days[pick]
        tab.type("In force from", "{days[pick]}")
      }
      :blank_date => {
        date = none
        tab.type("In force from", "")
      }
      :hours(day, pick) => {
        hours[day] = three_contracts[pick].hours[day]
        tab.type(dates.weekday_names[day], field_text(hours[day]))
      }
      :minimum_break => if not policy.rules.is_empty() {
        policy.rules[0].minimum = 30
        breaks = policy
        tab.type("Minimum break, rule 1", "30m")
      }
      :removed_rule => if not policy.rules.is_empty() {
        _ = policy.rules.remove(0)
        breaks = policy
        tab.click("Remove rule 1")
      }
      :empty_rule => tab.click("Add a break rule")
      :phasing => {
        breaks = BreakPolicy { ..policy, is_phased: not policy.is_phased }
        tab.click(css("dialog [type=checkbox]"))
      }
      :limit(pick) => {
        limit = pick
        tab.type("Carryover limit", "1")
        tab.type("Carryover limit", field_text(three_contracts[pick].carryover_limit))
      }
      :maximum(pick) => {
        maximum = pick
        tab.type("Daily maximum", "1")
        tab.type("Daily maximum", field_text(three_contracts[pick].daily_maximum))
      }
      :other_tab(pick) => {
        log.first_contract = three_contracts[pick]
        store_log(tab, log)
      }
    }

    if date is some(day) { followed = log.contract_on(day) }
    for day, name in dates.weekday_names {
      expect (typed.amount(tab.value(name)) else 0) == (hours.get(day) else followed.hours[day])
    }

    expect tab.is_checked(css("dialog [type=checkbox]")) == (breaks else followed.breaks).is_phased
    expect typed.amount(tab.value("Carryover limit"))
      == (limit.map(pick => three_contracts[pick]) else followed).carryover_limit
    expect typed.amount(tab.value("Daily maximum"))
      == (maximum.map(pick => three_contracts[pick]) else followed).daily_maximum
  }

  if unheard is some(pick) {
    log.first_contract = three_contracts[pick]
    store_log(tab, log, is_heard: false)
  }

  tab.click("Save")
  var meant = copy log.contract_on(days[last_date])
  for day, owed in hours { meant.hours[day] = owed }
  if breaks is some(policy) { meant.breaks = policy }
  if limit is some(pick) {
    meant.carryover_limit = three_contracts[pick].carryover_limit
  }

  if maximum is some(pick) { meant.daily_maximum = three_contracts[pick].daily_maximum }
  log.change_contract(days[last_date], meant)
  expect stored_log(tab) == log
}
