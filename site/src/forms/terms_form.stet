// A contract's terms as they stand in their fields, where any of them may be half typed.
import ../dates
import ../rules/breaks { BreakPolicy, BreakRule }
import ../rules/contract { Contract, DailyMaximum, Limit }
import ../rules/minutes { DayLength }
import ./typed { Problem }

pub data BreakRuleDraft { after: Text = "", minimum: Text = "" }

// Weekdays count from 0, for Monday.
pub type Weekday = Int where 0 <= it < 7

// A part of a contract that she can edit by itself. Every use of one is a `match` with no `else`,
// so the compiler lists what a new term needs.
pub type Term = hours(Weekday) | breaks | carryover_limit | daily_maximum

pub data TermsDraft {
  hours: List<Text>,
  break_rules: List<BreakRuleDraft>,
  is_phased: Bool,
  carryover_limit: Text,
  daily_maximum: Text,
} where hours.size == 7

pub fn TermsDraft.of(contract: Contract) -> TermsDraft {
  TermsDraft {
    hours: contract.hours.map(owed => if owed == 0 { "" } else { minutes.length(owed) }),
    break_rules: contract.breaks.rules.map(rule => BreakRuleDraft {
      after: minutes.length(rule.after),
      minimum: minutes.length(rule.minimum),
    }),
    is_phased: contract.breaks.is_phased,
    carryover_limit: contract.carryover_limit.map(limit => minutes.length(limit)) else "",
    daily_maximum: contract.daily_maximum.map(maximum => minutes.length(maximum)) else "",
  }
}

pub fn TermsDraft.to_contract(self) -> Contract fails Problem {
  hours = @daily_hours()
  rules = @break_rules.filter(rule => not rule.is_blank()).map(rule => rule.to_rule())
  Contract {
    hours,
    breaks: BreakPolicy { rules, is_phased: @is_phased },
    carryover_limit: @limit(),
    daily_maximum: @maximum(),
  }
}

pub fn TermsDraft.weekly_hours(self) -> Int? {
  hours = @daily_hours() catch _ { return none }
  hours.sum()
}

fn TermsDraft.daily_hours(self) -> List<DayLength> {
  var hours = List<DayLength>()
  for i, text in @hours {
    owed = if text.is_blank() { 0 } else { day_length(text) }
    hours.push(owed else fail Problem {
      message: "Type {dates.weekday_names[i]}’s hours like 7:30, up to 24, or leave them empty.",
    })
  }

  hours
}

fn TermsDraft.limit(self) -> Limit? {
  if @carryover_limit.is_blank() { return none }
  if typed.amount(@carryover_limit) is some(limit) and limit >= 0 { return limit }
  fail Problem { message: "Type the carryover limit like 10h, or leave it empty for no limit." }
}

fn TermsDraft.maximum(self) -> DailyMaximum? {
  if @daily_maximum.is_blank() { return none }
  if day_length(@daily_maximum) is some(length) and DailyMaximum.of(length) is some(maximum) {
    return maximum
  }

  fail Problem { message: "Type the daily maximum like 10h, from 1h to 24h, or leave it empty." }
}

pub fn BreakRuleDraft.is_blank(self) -> Bool { @after.is_blank() and @minimum.is_blank() }

fn BreakRuleDraft.to_rule(self) -> BreakRule {
  // People think of a break in minutes, so there a bare "30" isn't hours.
  with_unit = if @minimum.trim().to_int() is none { @minimum } else { "{@minimum}m" }
  (some(after), some(minimum)) = (day_length(@after), day_length(with_unit)) else fail Problem {
    message: "Give each break rule its hours, like 6h, and its break, like 30m.",
  }

  BreakRule { after, minimum }
}

fn day_length(text: Str) -> DayLength? { DayLength.of(try typed.amount(text)) }

pub fn Term.copy_fields(self, from: TermsDraft, edit to: TermsDraft) {
  match self {
    :hours(weekday) => to.hours[weekday] = from.hours[weekday]
    :breaks => (to.break_rules, to.is_phased) = (from.break_rules, from.is_phased)
    :carryover_limit => to.carryover_limit = from.carryover_limit
    :daily_maximum => to.daily_maximum = from.daily_maximum
  }
}

pub fn Term.copy_value(self, from: Contract, edit to: Contract) {
  match self {
    :hours(weekday) => to.hours[weekday] = from.hours[weekday]
    :breaks => to.breaks = from.breaks
    :carryover_limit => to.carryover_limit = from.carryover_limit
    :daily_maximum => to.daily_maximum = from.daily_maximum
  }
}
