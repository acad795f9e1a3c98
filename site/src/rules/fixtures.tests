// Short ways to write the values that many tests need.
import time { Date }
import ./breaks { BreakPolicy, BreakRule }
import ./contract { Contract, DailyMaximum }
import ./entry { Entry }
import ./logbook { Logbook }
import ./minutes { Amount, Time }
import ./shift { Shift }

// Half an hour after six hours, and three quarters after nine.
pub const usual_breaks = BreakPolicy {
  rules: [BreakRule { after: 360, minimum: 30 }, BreakRule { after: 540, minimum: 45 }],
}

// Forty hours a week, of which ten may be carried over.
pub const full_time = Contract {
  hours: [480, 480, 480, 480, 480, 0, 0],
  breaks: usual_breaks,
  carryover_limit: 600,
}

// Six hours from Monday to Thursday, of which five may be carried over.
pub const part_time = Contract {
  hours: [360, 360, 360, 360, 0, 0, 0],
  breaks: usual_breaks,
  carryover_limit: 300,
}

// Reads a time from its digits, so 1230 is half past twelve.
pub fn at(digits: Int) -> Time { digits / 100 * 60 + digits % 100 }

pub fn finished(digits: [Int]) -> Shift { Shift { stamps: digits.map(at), is_over: true } }
pub fn running(digits: [Int]) -> Shift { Shift { stamps: digits.map(at), is_over: false } }
pub fn worked(digits: [Int]) -> Entry { Entry { shift: finished(digits) } }
pub fn stopping_at(digits: Int) -> Entry { worked([800, 1200, 1230, digits]) }

// In 2027, March begins on a Monday and April on a Thursday.
pub fn february(day: Int) -> Date { Date { year: 2027, month: 2, day } }
pub fn march(day: Int) -> Date { Date { year: 2027, month: 3, day } }
pub fn april(day: Int) -> Date { Date { year: 2027, month: 4, day } }
pub fn may(day: Int) -> Date { Date { year: 2027, month: 5, day } }

pub fn full_time_from(start: Date, opening: Amount = 0) -> Logbook {
  Logbook { start, opening, first_contract: full_time }
}

pub fn capped_from(start: Date, opening: Amount = 0, maximum: DailyMaximum = 600) -> Logbook {
  Logbook { start, opening, first_contract: Contract { ..full_time, daily_maximum: maximum } }
}

// It has 11h 15m of work.
pub fn long_day() -> Entry { worked([700, 1200, 1245, 1900]) }

// It opens on Monday 1 March at +5h, and that week gains 2h 19m.
pub fn long_week() -> Logbook {
  var log = full_time_from(march(1), opening: 300)
  for i, stop in [1700, 1700, 1600, 1730, 1734] { log.write(march(i + 1), stopping_at(stop)) }
  log
}

// At half an hour's extra a day, March would lose 21h 30m.
pub fn twenty_hours_over() -> Logbook {
  var log = full_time_from(march(1), opening: 1200)
  log.preferences.extra = 30
  log
}
