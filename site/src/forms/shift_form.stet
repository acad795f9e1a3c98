// A day's times as they stand in their fields, where any of them may be half typed.
import ../rules/minutes { Time }
import ../rules/shift { Shift, is_in_order }
import ./typed { Problem }

pub data BreakDraft { from: Text = "", to: Text = "" }

pub data ShiftDraft {
  start: Text = "",
  breaks: List<BreakDraft> = [BreakDraft {}],
  stop: Text = "",
}

pub fn ShiftDraft.of(saved: Shift?) -> ShiftDraft {
  known = saved else return ShiftDraft {}
  var times = known.stamps.map(stamp => minutes.clock(stamp))
  stop = if known.is_over { times.remove(times.size - 1) } else { "" }
  breaks = times[1..].chunks(2).map(pair => BreakDraft { from: pair[0], to: pair.get(1) else "" })
  ShiftDraft {
    start: times[0],
    breaks: if breaks.is_empty() { [BreakDraft {}] } else { breaks },
    stop,
  }
}

// Writes each time in full, in the field where it was typed.
pub fn ShiftDraft.tidied(self) -> ShiftDraft {
  start = typed.time_of_day(@start) else return self
  ShiftDraft {
    start: minutes.clock(start),
    breaks: @breaks.map(row => BreakDraft { from: tidy(row.from, start), to: tidy(row.to, start) }),
    stop: tidy(@stop, start),
  }
}

fn tidy(text: Str, start: Time) -> Text {
  typed.time_of_day(text, start: start).map(time => minutes.clock(time)) else text.trim()
}

// Returns none if every field is empty. The breaks may have been typed in any order.
pub fn ShiftDraft.to_shift(self) -> Shift? fails Problem {
  filled = @breaks.filter(row => not (row.from.is_blank() and row.to.is_blank()))
  is_over = not @stop.is_blank()
  if @start.is_blank() {
    if filled.is_empty() and not is_over { return none }
    fail Problem { message: "Type when you started." }
  }

  start = read_time(@start, 0)
  var stamps: List<Time> = [start]
  for i, (from, to) in filled
      .map(row => row.times(start))
      .sorted_by(((from, to)) => (from, to else Int.max_value())) {
    stamps.push(from)
    if to is some(back) {
      stamps.push(back)
    } else if is_over or i < filled.size - 1 {
      fail Problem { message: "Type when the break from {minutes.clock(from)} ended." }
    }
  }

  if is_over {
    stamps.push(read_stop(@stop, start, stamps[stamps.size - 1]))
  }

  if not is_in_order(stamps) {
    fail Problem {
      message: "Breaks have to fall between the start and the stop, and can’t overlap.",
    }
  }

  Shift { stamps, is_over }
}

fn BreakDraft.times(self, start: Time) -> (Time, Time?) {
  if @from.is_blank() { fail Problem { message: "Type when the break began." } }
  from = read_time(@from, start)
  if @to.is_blank() { return (from, none) }
  to = read_time(@to, start)
  if to < from {
    fail Problem { message: "A break can’t end before it begins." }
  }

  (from, to)
}

fn read_stop(text: Str, start: Time, previous: Time) -> Time {
  stop = read_time(text, start)
  if stop < start {
    fail Problem {
      message: "The stop is before the start. For 01:30 the next morning, type 25:30.",
    }
  }

  if stop < previous {
    fail Problem { message: "A break ends after the stop at {minutes.clock(stop)}." }
  }

  stop
}

// Only the start says whether a bare time is in the afternoon, so no break can move another time.
fn read_time(text: Str, start: Time) -> Time {
  typed.time_of_day(text, start: start)
    else fail Problem { message: "“{text.trim()}” isn’t a time. Type it like 8:30 or 17:00." }
}
