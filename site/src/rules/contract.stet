// The hours that are owed, and the employer's rules that go with them.
import json { Json }
import time { Date }
import ./breaks { BreakPolicy, BreakRule }
import ./minutes { Amount, DayLength }

// `hours` runs from Monday to Sunday. With no `carryover_limit`, a surplus is never forfeited.
pub data Contract is Json { hours: List<DayLength>, breaks: BreakPolicy, carryover_limit: Limit? }
  where hours.size == 7

pub type Limit = Amount where it >= 0

// What the setup form suggests.
pub const typical = Contract {
  hours: [480, 480, 480, 480, 480, 0, 0],
  breaks: BreakPolicy {
    rules: [BreakRule { after: 360, minimum: 30 }, BreakRule { after: 540, minimum: 45 }],
  },
  carryover_limit: 600,
}

pub fn Contract.owed_on(self, date: Date) -> DayLength { @hours[date.weekday() - 1] }

pub fn Contract.weekly_hours(self) -> Int { @hours.sum() }
