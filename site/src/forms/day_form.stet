// One day as it stands in its editor.
import time { Date }
import ../rules/entry { Entry, Kind }
import ../rules/logbook { Logbook }
import ./draft { Draft }
import ./shift_form { ShiftDraft }
import ./typed { Problem }

// A mistyped year would otherwise fill the log with thousands of days.
const longest_absence_in_days = 366

// `afternoon` counts only if the day `is_split`. A field that's hidden keeps what was typed in it,
// in case she changes her mind, but isn't saved. `opened` is what the day had when she began.
pub data DayDraft {
  date: Date,
  opened: Entry,
  is_split: Bool,
  morning: Kind,
  afternoon: Kind,
  times: ShiftDraft,
  note: Text,
  repeat_until: Date? = none,
}

pub fn DayDraft.of(date: Date, entry: Entry) -> DayDraft {
  DayDraft {
    date,
    opened: entry,
    is_split: entry.morning != entry.afternoon,
    morning: entry.morning,
    afternoon: entry.afternoon,
    times: ShiftDraft.of(entry.shift),
    note: entry.note,
  }
}

pub fn DayDraft.cleared(self) -> DayDraft {
  DayDraft { ..DayDraft.of(@date, Entry {}), opened: @opened }
}

fn DayDraft.halves(self) -> Entry {
  Entry { morning: @morning, afternoon: if @is_split { @afternoon } else { @morning } }
}

pub fn DayDraft.has_work(self) -> Bool {
  claim result == (@morning == :work or (@is_split and @afternoon == :work))

  @halves().has_work()
}

spec fn DayDraft.covers(self, later: Date) -> Bool {
  not @has_work() and @date < later <= (@repeat_until else @date)
}

// Returns the later days that saving would fill, in whole or in part.
pub fn DayDraft.repeats(self, log: Logbook) -> List<Date> fails Problem {
  if @has_work() { return [] }
  last = @repeat_until else return []
  if not (0 <= time.days_between(@date, last) <= longest_absence_in_days) {
    fail Problem { message: "Repeat until a day within the year after this one." }
  }

  log.unfilled_workdays_after(@date, last)
}

pub DayDraft is Draft {
  fn save(self, edit log: Logbook) fails Problem {
    claim if fails { identical(log, old log) }
    claim identical(log, Logbook { ..old log, entries: log.entries })

    // It never replaces anything that she hasn't seen.
    spec is_current = (old log).entry_on(@date) == @opened
    claim is_current or fails

    // Otherwise it's refused only for times that can't be read, or a repeat that's out of range.
    claim if is_current and @has_work() and @times.to_shift() returns _ { succeeds }
    claim if is_current and not @has_work() {
      succeeds == (0 <= time.days_between(@date, @repeat_until else @date) <= 366)
    }

    // The day gets what the form shows.
    claim if succeeds {
      saved = log.entry_on(@date)
      saved.morning == @morning
        and saved.afternoon == (if @is_split { @afternoon } else { @morning })
        and saved.shift == (if @has_work() { @times.to_shift() } else { none })
        and saved.note == @note.trim()
    }

    // No other day loses its times, its absence or its note.
    claim every other: Date {
      (before, after) = ((old log).entry_on(other), log.entry_on(other))
      if other != @date {
        after.shift == before.shift
          and after.note == before.note
          and (before.morning == :work or after.morning == before.morning)
          and (before.afternoon == :work or after.afternoon == before.afternoon)
      }
    }

    // A repeat leaves no work due on any of its days that has no times.
    claim every other: Date {
      after = log.entry_on(other)
      if succeeds and @covers(other) and after.shift is none {
        after.minutes_of(:work, log.owed_on(other)) == 0
      }
    }

    // On its workdays with no times, a repeat fills each half that was work. Nothing else changes.
    claim every other: Date {
      (before, after) = ((old log).entry_on(other), log.entry_on(other))
      if succeeds and @covers(other) and log.owed_on(other) > 0 and before.shift is none {
        (before.morning != :work or after.morning == log.entry_on(@date).morning)
          and (before.afternoon != :work or after.afternoon == log.entry_on(@date).afternoon)
      } else {
        other == @date or after == before
      }
    }

    if log.entry_on(@date) != @opened {
      fail Problem { message: "Another tab has changed this day. Cancel, and open it again." }
    }

    shift = if @has_work() { @times.to_shift() } else { none }
    later_days = @repeats(log)
    halves = @halves()
    log.write(@date, Entry { ..halves, shift, note: @note.trim() })
    spec written = log
    for i, date in later_days {
      invariant every other: Date {
        before = written.entry_on(other)
        log.entry_on(other)
          == if later_days[..i].has(other) { before.filled_with(halves) } else { before }
      }

      log.write(date, log.entry_on(date).filled_with(halves))
    }
  }
}
