// The hours that are owed, and the employer's rules that go with them.
import json { Json }
import time { Date }
import ./breaks { BreakPolicy, BreakRule }
import ./minutes { Amount, DayLength, per_hour }

// `hours` runs from Monday to Sunday. With no `carryover_limit`, a surplus is never forfeited.
pub data Contract is Json {
  hours: List<DayLength>,
  breaks: BreakPolicy,
  carryover_limit: Limit?,
  daily_maximum: DailyMaximum? = none,
} where hours.size == 7

pub type Limit = Amount where it >= 0
pub type DailyMaximum = DayLength where it >= per_hour

// What the setup form suggests.
pub const typical = Contract {
  hours: [480, 480, 480, 480, 480, 0, 0],
  breaks: BreakPolicy {
    rules: [BreakRule { after: 360, minimum: 30 }, BreakRule { after: 540, minimum: 45 }],
  },
  carryover_limit: 600,
}

pub fn Contract.owed_on(self, date: Date) -> DayLength { @hours[date.weekday() - 1] }

pub fn Contract.weekly_hours(self) -> Int { @hours.sum() }

// Returns how much of `work` is credited, on top of what the day has `already`. Paid leave goes
// there, so it counts toward the maximum but is never cut, since it must never cost her hours.
pub fn Contract.credit_for(self, work: Int, already: Size = 0) -> Int {
  claim if work >= 0 { already + result == @capped(already + work, already) }

  maximum = @daily_maximum else return work
  min(work, max(0, maximum - already))
}

// What a day is credited, if it would come to `total` with no maximum.
pub spec fn Contract.capped(self, total: Int, paid_leave: Int) -> Int {
  if @daily_maximum is some(maximum) { max(paid_leave, min(total, maximum)) } else { total }
}
