// How the page describes a day.
import ../rules/day { Day }
import ../rules/entry { Entry }
import ../rules/minutes { Time, clock, length }
import ../rules/shift { Shift }

// It's empty for an ordinary working day.
pub fn absence(entry: Entry) -> Text {
  match (entry.morning, entry.afternoon) {
    (:work, :work) => ""
    (:work, kind) | (kind, :work) => "½ {kind.label.lower_ascii()}"
    (first, second) if first == second => first.label
    (first, second) => "½ {first.label.lower_ascii()}, ½ {second.label.lower_ascii()}"
  }
}

// Gives each figure that goes into the day's change.
pub fn arithmetic(day: Day) -> Text {
  var parts = List<Text>()
  if day.tally.worked > 0 { parts.push("{length(day.tally.worked)} worked") }
  if day.tally.deducted > 0 {
    parts.push("less {length(day.tally.deducted)} of missing break")
  }

  if day.expected > 0 { parts.push("{length(day.expected)} expected") }
  if day.paid_leave > 0 { parts.push("{length(day.paid_leave)} of paid absence") }
  if day.cut > 0 { parts.push("less {length(day.cut)} over the daily maximum") }
  credits = if parts.is_empty() { "Nothing credited" } else { parts.join(", ") }
  "{credits}, against {length(day.owed)} owed."
}

pub fn start_to_stop(shift: Shift) -> Text {
  stop = if shift.is_over { clock(shift.last_stamp()) } else { "" }
  "{clock(shift.start())}–{stop}"
}

// Writes them as in "08:00, 12:00 and 12:30".
pub fn list_of_times(times: [Time]) -> Text {
  var faces = times.map(time => clock(time))
  last = faces.pop() else return ""
  if faces.is_empty() { last } else { "{faces.join(", ")} and {last}" }
}
