// A contract as it stands in its form, where any field may be half typed.
import time { Date }
import ../dates
import ../rules/breaks { BreakPolicy, BreakRule }
import ../rules/contract { Contract, DailyMaximum, Limit }
import ../rules/logbook { Logbook }
import ../rules/minutes { DayLength }
import ./typed { Problem }

pub data BreakRuleDraft { after: Text = "", minimum: Text = "" }

// Weekdays count from 0, for Monday.
pub type Weekday = Int where 0 <= it < 7

// A part of a contract that she can edit by itself. Every use of one is a `match` with no `else`,
// so the compiler lists what a new term needs.
pub type Term = hours(Weekday) | breaks | carryover_limit | daily_maximum

// `opened` is the contract that the fields began with. A term is `edited` once she has typed in it,
// even if she typed just what it showed.
pub data ContractDraft {
  opened: Contract,
  hours: List<Text>,
  break_rules: List<BreakRuleDraft>,
  is_phased: Bool,
  carryover_limit: Text,
  daily_maximum: Text,
  edited: Set<Term> = Set(),
} where hours.size == 7

pub fn ContractDraft.of(contract: Contract) -> ContractDraft {
  ContractDraft {
    opened: contract,
    hours: contract.hours.map(owed => if owed == 0 { "" } else { minutes.length(owed) }),
    break_rules: contract.breaks.rules.map(rule => BreakRuleDraft {
      after: minutes.length(rule.after),
      minimum: minutes.length(rule.minimum),
    }),
    is_phased: contract.breaks.is_phased,
    carryover_limit: contract.carryover_limit.map(limit => minutes.length(limit)) else "",
    daily_maximum: contract.daily_maximum.map(maximum => minutes.length(maximum)) else "",
  }
}

// Shows the terms of `contract`, apart from those that she has edited.
pub fn ContractDraft.follow(edit self, contract: Contract) {
  var fields = ContractDraft { ..ContractDraft.of(contract), edited: copy @edited }
  for term in @edited { term.copy_fields(self, edit fields) }
  self = fields
}

pub fn ContractDraft.to_contract(self) -> Contract fails Problem {
  hours = @daily_hours()
  rules = @break_rules.filter(rule => not rule.is_blank()).map(rule => rule.to_rule())
  Contract {
    hours,
    breaks: BreakPolicy { rules, is_phased: @is_phased },
    carryover_limit: @limit(),
    daily_maximum: @maximum(),
  }
}

pub fn ContractDraft.weekly_hours(self) -> Int? {
  hours = @daily_hours() catch _ { return none }
  hours.sum()
}

fn ContractDraft.daily_hours(self) -> List<DayLength> {
  var hours = List<DayLength>()
  for i, text in @hours {
    owed = if text.is_blank() { 0 } else { day_length(text) }
    hours.push(owed else fail Problem {
      message: "Type {dates.weekday_names[i]}’s hours like 7:30, up to 24, or leave them empty.",
    })
  }

  hours
}

fn ContractDraft.limit(self) -> Limit? {
  if @carryover_limit.is_blank() { return none }
  if typed.amount(@carryover_limit) is some(limit) and limit >= 0 { return limit }
  fail Problem { message: "Type the carryover limit like 10h, or leave it empty for no limit." }
}

fn ContractDraft.maximum(self) -> DailyMaximum? {
  if @daily_maximum.is_blank() { return none }
  if day_length(@daily_maximum) is some(length) and DailyMaximum.of(length) is some(maximum) {
    return maximum
  }

  fail Problem { message: "Type the daily maximum like 10h, from 1h to 24h, or leave it empty." }
}

pub fn BreakRuleDraft.is_blank(self) -> Bool { @after.is_blank() and @minimum.is_blank() }

fn BreakRuleDraft.to_rule(self) -> BreakRule {
  // People think of a break in minutes, so there a bare "30" isn't hours.
  with_unit = if @minimum.trim().to_int() is none { @minimum } else { "{@minimum}m" }
  (some(after), some(minimum)) = (day_length(@after), day_length(with_unit)) else fail Problem {
    message: "Give each break rule its hours, like 6h, and its break, like 30m.",
  }

  BreakRule { after, minimum }
}

fn day_length(text: Str) -> DayLength? { DayLength.of(try typed.amount(text)) }

// Which of the log's contracts a form is for.
pub type Target = first | change(Date) | new

// Contracts mostly change at the start of a month. The first one has no date.
pub fn Target.suggested_date(self, today: Date, start: Date) -> Date? {
  claim if self == :new and result is some(date) { date >= start }

  match self {
    :first => none
    :change(from) => from
    :new => max(start, try today.with_day(1).plus_months(1))
  }
}

// Returns the last day on which terms from `from` would apply, if a later change is saved.
pub fn Target.last_day(self, log: Logbook, from: Date?) -> Date? {
  later = log.contract_changes.keys().filter(day => match self {
    :first => true
    else => self != :change(day) and from is some(date) and day > date
  })

  later.min()?.plus_days(-1)
}

// Returns whether the log still has the contract that this form was opened to correct.
fn ContractDraft.is_current(self, log: Logbook, target: Target) -> Bool {
  match target {
    :first => log.first_contract == @opened
    :change(from) => log.contract_changes.get(from) == @opened
    :new => true
  }
}

const changed_elsewhere = "Another tab has changed this contract. Cancel, and open it again."

pub fn ContractDraft.remove(self, edit log: Logbook, from: Date) fails Problem {
  claim succeeds == ((old log).contract_changes.get(from) == @opened)
  claim if fails { identical(log, old log) }
  claim identical(log, Logbook { ..old log, contract_changes: log.contract_changes })
  claim every date: Date {
    log.contract_changes.get(date)
      == if succeeds and date == from { none } else { (old log).contract_changes.get(date) }
  }

  if not @is_current(log, :change(from)) { fail Problem { message: changed_elsewhere } }
  log.remove_contract_change(from)
}

pub fn ContractDraft.save(self, edit log: Logbook, target: Target, from: Date?) fails Problem {
  claim if fails { identical(log, old log) }

  // It never replaces terms that she hasn't seen, or brings back a change that has gone.
  claim if succeeds and target == :first { old log.first_contract == @opened }
  claim if succeeds and target is :change(day) { (old log).contract_changes.get(day) == @opened }

  // Otherwise, terms that can be read are refused only for want of a free date within the log.
  claim if @is_current(old log, target) and @to_contract() returns _ {
    succeeds
      == (target == :first
        or (from is some(day)
          and (target == :change(day)
            or (day >= log.start and not (old log).contract_changes.has(day)))))
  }

  // No change gets a date before the log's first day, unless it already had it.
  claim every day, _ in log.contract_changes {
    day >= log.start or (old log).contract_changes.has(day)
  }

  // Her times, her absences and her starting point are never touched.
  claim identical(log.entries, old log.entries)
  claim log.start == old log.start and log.opening == old log.opening

  claim if succeeds and target == :first {
    log.first_contract == @to_contract()
      and identical(log.contract_changes, old log.contract_changes)
  }

  // A saved change gets the form's terms, wherever it's moved to.
  claim if succeeds and target is :change(_) and from is some(day) {
    log.contract_changes.get(day) == @to_contract()
  }

  // A new one gets the terms that she edited, and alters no other.
  claim if succeeds and target == :new and from is some(day) {
    log.contract_changes.get(day) is some(saved) and every term: Term {
      term.is_same(
        saved,
        if @edited.has(term) { @to_contract() } else { (old log).contract_on(day) },
      )
    }
  }

  // A change leaves its old day, and the others stay as they were.
  claim if succeeds and target != :first and from is some(day) {
    log.first_contract == old log.first_contract and every other: Date {
      kept = if target == :change(other) { none } else { (old log).contract_changes.get(other) }
      other == day or log.contract_changes.get(other) == kept
    }
  }

  // No day before a change gets other terms. If the change was moved, that's before both its dates.
  claim if target != :first and from is some(day) {
    earliest = if target is :change(before) { min(before, day) } else { day }
    every past: Date {
      if past < earliest { log.contract_on(past) == (old log).contract_on(past) }
    }
  }

  if not @is_current(log, target) { fail Problem { message: changed_elsewhere } }
  terms = @to_contract()
  if target == :first {
    log.first_contract = terms
    return
  }

  date = from else fail Problem { message: "Choose the day on which the change takes effect." }
  if date < log.start and target != :change(date) {
    fail Problem {
      message: "Your log begins on {dates.with_year(log.start)}. Choose that day or a later one.",
    }
  }

  if log.contract_changes.has(date) and target != :change(date) {
    fail Problem { message: "Another change takes effect on that day. Edit that one instead." }
  }

  if target is :change(previous) { log.remove_contract_change(previous) }

  // What she left alone comes from the log, since another tab may have changed it unheard.
  kept = if target == :new { with_edits(log.contract_on(date), terms, @edited) } else { terms }
  log.change_contract(date, kept)
}

fn with_edits(in_force: Contract, form: Contract, edited: Set<Term>) -> Contract {
  claim every term: Term {
    term.is_same(result, if edited.has(term) { form } else { in_force })
  }

  var contract = in_force
  for term in edited {
    invariant every each: Term {
      each.is_same(contract, if edited.has(each) and not _rest.has(each) { form } else { in_force })
    }

    term.copy_value(form, edit contract)
  }

  contract
}

fn Term.copy_fields(self, from: ContractDraft, edit to: ContractDraft) {
  match self {
    :hours(weekday) => to.hours[weekday] = from.hours[weekday]
    :breaks => (to.break_rules, to.is_phased) = (from.break_rules, from.is_phased)
    :carryover_limit => to.carryover_limit = from.carryover_limit
    :daily_maximum => to.daily_maximum = from.daily_maximum
  }
}

fn Term.copy_value(self, from: Contract, edit to: Contract) {
  match self {
    :hours(weekday) => to.hours[weekday] = from.hours[weekday]
    :breaks => to.breaks = from.breaks
    :carryover_limit => to.carryover_limit = from.carryover_limit
    :daily_maximum => to.daily_maximum = from.daily_maximum
  }
}

spec fn Term.is_same(self, one: Contract, other: Contract) -> Bool {
  match self {
    :hours(weekday) => one.hours.get(weekday) == other.hours.get(weekday)
    :breaks => one.breaks == other.breaks
    :carryover_limit => one.carryover_limit == other.carryover_limit
    :daily_maximum => one.daily_maximum == other.daily_maximum
  }
}
