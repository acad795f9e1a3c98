// One day as it stands in its editor.
import time { Date }
import ../rules/entry { Entry, Kind }
import ../rules/logbook { Logbook }
import ./shift_form { ShiftDraft }
import ./typed { Problem }

// A mistyped year would otherwise fill the log with thousands of days.
const longest_absence_in_days = 366

// `afternoon` counts only if the day `is_split`. A field that's hidden keeps what was typed in it,
// in case she changes her mind, but isn't saved.
pub data DayDraft {
  date: Date,
  is_split: Bool,
  morning: Kind,
  afternoon: Kind,
  times: ShiftDraft,
  note: Text,
  repeat_until: Date? = none,
}

pub fn DayDraft.of(date: Date, entry: Entry) -> DayDraft {
  DayDraft {
    date,
    is_split: entry.morning != entry.afternoon,
    morning: entry.morning,
    afternoon: entry.afternoon,
    times: ShiftDraft.of(entry.shift),
    note: entry.note,
  }
}

fn DayDraft.halves(self) -> Entry {
  Entry { morning: @morning, afternoon: if @is_split { @afternoon } else { @morning } }
}

pub fn DayDraft.has_work(self) -> Bool { @halves().has_work() }

// Returns the later days that saving would give the same absence.
pub fn DayDraft.repeats(self, log: Logbook) -> List<Date> fails Problem {
  if @has_work() { return [] }
  last = @repeat_until else return []
  if not (0 <= time.days_between(@date, last) <= longest_absence_in_days) {
    fail Problem { message: "Repeat until a day within the year after this one." }
  }

  log.free_workdays_after(@date, last)
}

pub fn DayDraft.save(self, edit log: Logbook) fails Problem {
  claim if fails { identical(log, old log) }

  shift = if @has_work() { @times.to_shift() } else { none }
  later_days = @repeats(log)
  halves = @halves()
  log.write(@date, Entry { ..halves, shift, note: @note.trim() })
  for date in later_days { log.book(date, halves.morning, halves.afternoon) }
}
