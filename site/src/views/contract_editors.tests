// How a contract's dialog follows its date. What saving one does is in contracts.tests.
import test_tabs { BrowserTab, css, in_row }
import time { Date }
import ../dates
import ../forms/terms_form { Weekday }
import ../forms/typed
import ../pages { open_at, open_with, shown, store_log, stored_log }
import ../rules/breaks { BreakPolicy, BreakRule }
import ../rules/contract { Contract }
import ../rules/fixtures { april, at, full_time, full_time_from, march, may, part_time }
import ../rules/minutes { DayLength }

with test_tabs

const six_hour_days = Contract { ..full_time, hours: [360, 360, 360, 360, 360, 0, 0] }

// It's 10 March.
fn add_change_with_six_hours_from(from: Date) -> BrowserTab {
  var log = full_time_from(march(1))
  log.change_contract(from, six_hour_days)
  tab = open_at(march(10), at(900), log)
  for button in ["Settings", "Add a change"] { tab.click(button) }
  tab
}

fn workdays(tab: BrowserTab) -> List<Text> { dates.weekday_names[..5].map(name => tab.value(name)) }

fn owed_in(tab: BrowserTab, months_ahead: Int) -> Text {
  tab.click("Overview")
  for _ in 0..months_ahead { tab.click("Next month") }
  owed = tab.texts(css(".sum dd"))[2]
  tab.click("Settings")
  owed
}

// What she types is often what another of these contracts has, or what the field already shows.
const three_contracts = [
  full_time,
  Contract {
    hours: [360, 360, 360, 360, 0, 0, 120],
    breaks: BreakPolicy { rules: [BreakRule { after: 300, minimum: 20 }], is_phased: true },
    carryover_limit: 300,
    daily_maximum: 540,
  },
  Contract {
    hours: [240, 480, 240, 0, 360, 240, 0],
    breaks: BreakPolicy { rules: [BreakRule { after: 240, minimum: 15 }] },
    carryover_limit: none,
    daily_maximum: 600,
  },
]

type Pick = Int where 0 <= it < 3

type Step =
  | date(Pick)
  | blank_date
  | hours(Weekday, Pick)
  | minimum_break
  | removed_rule
  | empty_rule
  | phasing
  | limit(Pick)
  | maximum(Pick)
  | other_tab(Pick)

type Steps = List<Step> where it.size <= 6

fn field_text(amount: Int?) -> Text { amount.map(known => "{known}m") else "" }

test "a new change takes the hours of its own date, apart from those that she typed" {
  (friday, owed) = each((none, "132h"), (some("4h"), "122h"))
  tab = add_change_with_six_hours_from(may(1))
  if friday is some(text) { tab.type("Friday", text) }
  tab.type("In force from", "2027-07-01")
  tab.type("Daily maximum", "10h")
  expect workdays(tab) == ["6h", "6h", "6h", "6h", friday else "6h"]
  tab.click("Save")
  expect tab.texts(css("article p"))[0].ends_with("The daily maximum is 10h.")
  expect owed_in(tab, 4) == owed
}

test "a new change that's dated earlier doesn't make her part time too soon" {
  tab = add_change_with_six_hours_from(april(1))
  tab.type("In force from", "2027-03-15")
  tab.type("Daily maximum", "10h")
  expect workdays(tab) == ["8h", "8h", "8h", "8h", "8h"]
  expect shown(tab, ".until").starts_with("These terms apply until 31 March 2027,")
  tab.click("Save")
  expect tab.texts(css("article p")).map(text => text.contains("maximum")) == [false, true, false]
  expect owed_in(tab, 0) == "184h" and owed_in(tab, 1) == "132h"
}

test "an edit stays though it matches a contract on the way, and a blank date moves nothing" {
  tab = add_change_with_six_hours_from(may(1))
  tab.type("Monday", "8h")
  tab.type("Friday", "6h")
  for (date, others) in [("2027-07-01", "6h"), ("", "6h"), ("2027-04-15", "8h"), ("", "8h")] {
    tab.type("In force from", date)
    expect workdays(tab) == ["8h", others, others, others, "6h"]
  }
}

test "redating a saved change keeps its terms" {
  tab = add_change_with_six_hours_from(may(1))
  for target in ["Cancel", in_row("From 1 May 2027", "Edit")] { tab.click(target) }
  tab.type("In force from", "2027-04-01")
  expect workdays(tab) == ["6h", "6h", "6h", "6h", "6h"]
  tab.click("Save")
  expect owed_in(tab, 1) == "132h"
}

test "a contract's form names the day before the next change, apart from the one being moved" {
  (opener, date, last) = each(
    ("Add a change", "2027-03-31", "31 March"),
    ("Add a change", "2027-04-02", "30 April"),
    ("Add a change", "2027-05-02", ""),
    ("Add a change", "", ""),
    (in_row("From 1 April 2027", "Edit"), "2027-03-15", "30 April"),
    (in_row("From 1 May 2027", "Edit"), "2027-03-15", "31 March"),
    (in_row("From 1 May 2027", "Edit"), "2027-04-15", ""),
    (in_row("First contract", "Edit"), "", "31 March"),
  )
  var log = full_time_from(march(1))
  for from in [may(1), april(1)] { log.change_contract(from, part_time) }
  tab = open_with(log)
  for target in ["Settings", opener] { tab.click(target) }
  if tab.is_visible("In force from") { tab.type("In force from", date) }
  expect shown(tab, ".until")
    == if last == "" {
      ""
    } else {
      "These terms apply until {last} 2027, the day before your next change."
    }
}

test "a new change saves what she edited, and otherwise the terms in force on its date" (
  steps: Steps,
  last_date: Pick,
  unheard: Pick?,
) {
  set_time_limit(120s)
  var log = full_time_from(march(1))
  log.change_contract(april(10), three_contracts[1])
  log.change_contract(may(10), three_contracts[2])
  days = [april(1), april(20), may(20)]
  tab = open_with(log)
  for button in ["Settings", "Add a change"] { tab.click(button) }

  var date: Date? = days[0], followed = copy full_time, hours = Map<Int, DayLength>()
  var breaks: BreakPolicy? = none, limit: Pick? = none, maximum: Pick? = none
  for step in steps + [Step.date(last_date)] {
    var policy = copy breaks else followed.breaks
    match step {
      :date(pick) => {
        date = days[pick]
        tab.type("In force from", "{days[pick]}")
      }
      :blank_date => {
        date = none
        tab.type("In force from", "")
      }
      :hours(day, pick) => {
        hours[day] = three_contracts[pick].hours[day]
        tab.type(dates.weekday_names[day], field_text(hours[day]))
      }
      :minimum_break => if not policy.rules.is_empty() {
        policy.rules[0].minimum = 30
        breaks = policy
        tab.type("Minimum break, rule 1", "30m")
      }
      :removed_rule => if not policy.rules.is_empty() {
        _ = policy.rules.remove(0)
        breaks = policy
        tab.click("Remove rule 1")
      }
      :empty_rule => tab.click("Add a break rule")
      :phasing => {
        breaks = BreakPolicy { ..policy, is_phased: not policy.is_phased }
        tab.click(css("dialog [type=checkbox]"))
      }
      :limit(pick) => {
        limit = pick
        tab.type("Carryover limit", "1")
        tab.type("Carryover limit", field_text(three_contracts[pick].carryover_limit))
      }
      :maximum(pick) => {
        maximum = pick
        tab.type("Daily maximum", "1")
        tab.type("Daily maximum", field_text(three_contracts[pick].daily_maximum))
      }
      :other_tab(pick) => {
        log.first_contract = three_contracts[pick]
        store_log(tab, log)
      }
    }

    if date is some(day) { followed = log.contract_on(day) }
    for day, name in dates.weekday_names {
      expect (typed.amount(tab.value(name)) else 0) == (hours.get(day) else followed.hours[day])
    }

    expect tab.is_checked(css("dialog [type=checkbox]")) == (breaks else followed.breaks).is_phased
    expect typed.amount(tab.value("Carryover limit"))
      == (limit.map(pick => three_contracts[pick]) else followed).carryover_limit
    expect typed.amount(tab.value("Daily maximum"))
      == (maximum.map(pick => three_contracts[pick]) else followed).daily_maximum
  }

  if unheard is some(pick) {
    log.first_contract = three_contracts[pick]
    store_log(tab, log, is_heard: false)
  }

  tab.click("Save")
  var meant = copy log.contract_on(days[last_date])
  for day, owed in hours { meant.hours[day] = owed }
  if breaks is some(policy) { meant.breaks = policy }
  if limit is some(pick) {
    meant.carryover_limit = three_contracts[pick].carryover_limit
  }

  if maximum is some(pick) { meant.daily_maximum = three_contracts[pick].daily_maximum }
  log.change_contract(days[last_date], meant)
  expect stored_log(tab) == log
}
