// Every time and every length of time is a whole number of minutes, so sums are exact.

pub const per_hour = 60
pub const per_day = 24 * per_hour

// A time on the wall clock, counted from the midnight that began the working day. It runs on
// through the next day, so that a late night can end at 25:30.
pub type Time = Int where 0 <= it < 2 * per_day

// A length of time that fits in one day, such as a break or a day's contract hours.
pub type DayLength = Int where 0 <= it <= per_day

// A balance or a limit that someone types. A year of minutes is more than any employer allows.
pub type Amount = Int where -365 * per_day <= it <= 365 * per_day

// Writes a time as in "08:05".
pub fn clock(time: Time) -> Text {
  "{(time / per_hour).zero_pad(2)}:{(time % per_hour).zero_pad(2)}"
}

// Writes a length without its sign, as in "7h 05m", "8h" or "25m".
pub fn length(minutes: Int) -> Text {
  (hours, rest) = (minutes.abs() / per_hour, minutes.abs() % per_hour)
  if rest == 0 { return "{hours}h" }
  if hours == 0 { "{rest}m" } else { "{hours}h {rest.zero_pad(2)}m" }
}

// Writes a surplus or a deficit, as in "+1h 30m" or "−25m".
pub fn signed(minutes: Int) -> Text {
  sign = if minutes > 0 { "+" } else if minutes < 0 { "−" } else { "" }
  "{sign}{length(minutes)}"
}

expect [clock(0), clock(485), clock(1530)] == ["00:00", "08:05", "25:30"]
expect [length(425), length(480), length(25), length(0)] == ["7h 05m", "8h", "25m", "0h"]
expect [signed(90), signed(-25), signed(0)] == ["+1h 30m", "−25m", "0h"]
