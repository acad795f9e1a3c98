// Short ways to write the values that many tests need.
import ./breaks { BreakPolicy, BreakRule }
import ./minutes { Time }
import ./shift { Shift }

// Half an hour after six hours, and three quarters after nine.
pub const usual_breaks = BreakPolicy {
  rules: [BreakRule { after: 360, minimum: 30 }, BreakRule { after: 540, minimum: 45 }],
}

// Reads a time from its digits, so 1230 is half past twelve.
pub fn at(digits: Int) -> Time { digits / 100 * 60 + digits % 100 }

pub fn finished(digits: [Int]) -> Shift { Shift { stamps: digits.map(at), is_over: true } }
pub fn running(digits: [Int]) -> Shift { Shift { stamps: digits.map(at), is_over: false } }
