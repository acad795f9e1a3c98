// Reads times and lengths of time in the many ways that people type them.
import ../rules/minutes { Amount, Time, per_day, per_hour }

const noon = 12 * per_hour

// Why a form can't be saved, in words for the person who is filling it in.
pub data Problem { message: Text }

// Reads "8", "830", "8:30", "8.30" or "5:30 pm". A bare "5:30" is taken for the afternoon if it
// would otherwise come before `start`. A time in full, as the page writes "05:30" or "10:45",
// is never moved.
pub fn time_of_day(text: Str, start: Time = 0) -> Time? {
  typed = without_spaces(text).lower_ascii()
  if typed.strip_suffix("am") is some(face) { return twelve_hour_time(face) }
  if typed.strip_suffix("pm") is some(face) { return Time.of(noon + try twelve_hour_time(face)) }
  plain = try clock_face(typed)
  is_in_full = typed.starts_with("0") or typed.find(':') == 2
  is_afternoon = plain < noon and plain < start <= plain + noon and not is_in_full
  if is_afternoon { plain + noon } else { plain }
}

fn twelve_hour_time(face: Str) -> Time? {
  plain = try clock_face(face)
  if per_hour <= plain < noon + per_hour { plain % noon } else { none }
}

// A time past midnight needs its colon, so that a lunch of "30" isn't read as 30:00.
fn clock_face(text: Str) -> Time? {
  if text.replace(".", ":").cut(':') is (hours, some(rest)) {
    return Time.of(try hours_and_minutes(hours, rest))
  }

  number = try digits(text)
  if text.size > 4 or (text.size > 2 and number % 100 >= per_hour) { return none }
  total = if text.size <= 2 { number * per_hour } else { number / 100 * per_hour + number % 100 }
  if total <= per_day { total } else { none }
}

// Reads "7:30", "7.5", "7,5", "7h 30m" or "45m", with or without a sign. A bare number is hours.
// Returns none for what isn't a length, and fails for one that could be read in two ways.
pub fn amount(text: Str) -> Amount? fails Problem {
  typed = without_spaces(text).replace("−", "-").replace(",", ".").lower_ascii()
  unsigned = typed.strip_prefix("-") else typed.strip_prefix("+") else typed
  if is_ambiguous(unsigned) {
    fail Problem {
      message: "“{text.trim()}” could mean two things. "
        + "Type {typed.replace(".", ":")} for hours and minutes, or {typed}h for decimal hours.",
    }
  }

  size = try length(unsigned)
  Amount.of(if typed.starts_with("-") { -size } else { size })
}

// "7.30" may be 7h 30m or 7h 18m, but "8.00" is the same either way.
fn is_ambiguous(text: Str) -> Bool {
  (hours, some(rest)) = text.cut('.') else return false
  rest != "00" and hours_and_minutes(hours, rest) is not none
}

fn length(text: Str) -> Int? {
  if text.cut(':') is (hours, some(rest)) { return hours_and_minutes(hours, rest) }
  without_unit = text.strip_suffix("min") else text.strip_suffix("m")
  if (without_unit else text).cut('h') is (hours, some(rest)) {
    return (try decimal_hours(hours)) + if rest.is_empty() { 0 } else { try digits(rest) }
  }

  if without_unit is some(count) { digits(count) } else { decimal_hours(text) }
}

// A fraction is rounded to the nearest minute.
fn decimal_hours(text: Str) -> Int? {
  (whole, after_point) = text.cut('.')
  fraction = after_point else "0"
  part = try digits(fraction)
  scale = 10.pow(fraction.size)
  (try digits(whole)) * per_hour + (part * per_hour + scale / 2) / scale
}

fn hours_and_minutes(hours: Str, rest: Str) -> Int? {
  past = try digits(rest)
  if rest.size == 2 and past < per_hour { (try digits(hours)) * per_hour + past } else { none }
}

// A space between two digits stands for a colon, so that "3 20" isn't read as 320.
fn without_spaces(text: Str) -> Text {
  var joined = "", follows_digit = false
  for word in text.words() {
    if follows_digit and word[0].is_digit() { joined.add(":") }
    joined.add(word)
    follows_digit = word[word.size - 1].is_digit()
  }

  joined
}

// No Amount needs more than six digits, and with so few, no sum here can overflow.
fn digits(text: Str) -> Int? {
  if text.size <= 6 { text.parse_digits(10) } else { none }
}
