import ../rules/fixtures { at }

test "a time can be typed in several ways" {
  expect time_of_day(each("8:30", " 08:30 ", "830", "0830", "8.30", "8:30 AM")) == at(830)
  expect time_of_day(each("17", "1700", "5pm", "5:00 pm")) == at(1700)
  expect (time_of_day("12am"), time_of_day("12:15pm")) == (some(0), some(at(1215)))
  expect time_of_day("25:30") == at(2530)
}

test "what isn't a time is refused" {
  expect time_of_day(each("", "noon", "8:5", "8:60", "875", "30", "13pm", "-8", "48:00")) is none
}

test "a bare time that would come too early is in the afternoon" {
  expect time_of_day("5:30", start: at(900)) == at(1730)
  expect time_of_day(each("05:30", "5:30am"), start: at(900)) == at(530)
  expect time_of_day("9", start: at(900)) == at(900)
  expect time_of_day("1:30", start: at(1800)) == at(130)
}

test "an amount can be typed in several ways" {
  expect amount(each("7:30", "7.5", "7,5", "7,50h", "7h 30m", "7h30", "7.5h", "450 min", "+7:30"))
    == 450
  expect amount(each("-0:45", "−45m", "-0.75")) == -45
  expect amount("12.37h") == 742
  expect amount(each("", "h", "7:3", "7:75", "--1", "1.2.3", "9000", "99999999999999999999"))
    is none
}

test "whatever the page writes reads back" (time: Time, start: Time, size: Amount) {
  expect time_of_day(minutes.clock(time), start: start) == time
  expect amount(minutes.signed(size)) == size
}

test "no text makes a reader panic" (text: Text) {
  _ = time_of_day(text)
  _ = amount(text) catch _ { none }
}

type Hour = Int where 0 <= it < 24
type Minute = Int where 0 <= it < 60

test "two numbers are hours and minutes or are refused, whatever is around them" (
  hour: Hour,
  minute: Minute,
  is_padded: Bool,
) {
  past = minute.zero_pad(if is_padded { 2 } else { 1 })
  meant = hour * 60 + minute
  for gap in [" ", "  ", ":", " : ", "h", " h ", "\t", "\u{a0}", "-"] {
    for unit in ["", "m", " min", "h"] {
      text = "{hour}{gap}{past}{unit}"
      if amount(text) is some(size) { expect size == meant }
      if amount("- {text}") is some(size) { expect size == -meant }
      if time_of_day(text) is some(time) { expect time == meant }
    }
  }

  spaced = "{hour} {minute.zero_pad(2)}"
  expect amount(spaced) == meant and time_of_day(spaced) == meant
}

test "two digits after a point are refused just if they could be minutes, and both ways out work" {
  (sign, factor) = each(("", 1), ("+", 1), ("-", -1), ("− ", -1))
  (hours, point) = (each(0, 7, 320), each(".", ",", " . "))
  for part in 0..100 {
    text = "{sign}{hours}{point}{part.zero_pad(2)}"
    decimal = factor * (hours * 60 + (part * 60 + 50) / 100)
    expect amount("{text}h") == decimal and amount("{text}0") == decimal
    size = amount(text) catch e {
      ways = e.message.words().list().filter(word => word.has(':') or word.ends_with("h"))
      expect 1 <= part <= 59 and ways.size == 2
      expect amount(ways[0]) == factor * (hours * 60 + part) and amount(ways[1]) == decimal
      continue
    }

    expect (part == 0 or part >= 60) and size == decimal
  }
}
