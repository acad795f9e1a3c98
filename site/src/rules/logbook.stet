// Everything that is saved. Balances are never stored, but always worked out from this.
import json { Json }
import time { Date }
import ./contract { Contract }
import ./entry { Entry, Kind, Portion }
import ./minutes { Amount, DayLength, Time, per_hour }
import ./shift { Phase, Shift }

// Every day since the start is added up, so a mistyped year mustn't put the start centuries away.
pub type StartDate = Date where 2000 <= it.year <= 2099

pub type Extra = Int where 0 <= it <= 4 * per_hour
pub type Notice = Int where 0 <= it <= 21

// These steer the advice on days off, and nothing else. With no `extra`, the measured one is used.
// `notice` is in calendar days.
pub data Preferences is Json { extra: Extra? = none, notice: Notice = 1 }

// Days before `start` are kept, but not counted. `first_contract` holds until the first of the
// `contract_changes`, which are keyed by the day on which they take effect.
pub data Logbook is Json {
  start: StartDate,
  opening: Amount,
  first_contract: Contract,
  contract_changes: Map<Date, Contract> = Map(),
  entries: Map<Date, Entry> = Map(),
  preferences: Preferences = Preferences {},
}

// Returns the date of the latest contract change that has taken effect by `date`.
pub fn Logbook.latest_change(self, date: Date) -> Date? {
  claim if result is some(latest) { @contract_changes.has(latest) and latest <= date }
  claim every from, _ in @contract_changes {
    if from <= date { result is some(latest) and from <= latest }
  }

  var latest: Date? = none
  for from, _ in @contract_changes {
    if from <= date and from >= (latest else from) { latest = from }
  }

  latest
}

// A change on `from` reaches each day from then until the next change.
pub spec fn Logbook.change_reaches(self, from: Date, date: Date) -> Bool {
  from <= date and every other, _ in @contract_changes { other <= from or other > date }
}

pub fn Logbook.contract_on(self, date: Date) -> read Contract {
  claim if every from, _ in @contract_changes { from > date } { result == @first_contract }
  claim every from, contract in @contract_changes {
    if @change_reaches(from, date) { result == contract }
  }

  if @latest_change(date) is some(from) { @contract_changes[from] } else { @first_contract }
}

pub fn Logbook.owed_on(self, date: Date) -> DayLength { @contract_on(date).owed_on(date) }

pub fn Logbook.change_contract(edit self, from: Date, take contract: Contract) {
  claim @contract_on(from) == old contract

  // A move to part time doesn't rewrite the past.
  claim every date: Date {
    if date < from { @contract_on(date) == (old self).contract_on(date) }
  }

  @contract_changes[from] = contract
}

pub fn Logbook.remove_contract_change(edit self, from: Date) {
  claim identical(self, Logbook { ..old self, contract_changes: @contract_changes })
  claim every date: Date {
    @contract_changes.get(date)
      == if date == from { none } else { (old @contract_changes).get(date) }
  }

  claim every date: Date {
    if date < from { @contract_on(date) == (old self).contract_on(date) }
  }

  _ = @contract_changes.swap_remove(from)
}

pub fn Logbook.entry_on(self, date: Date) -> Entry { @entries.get(date) else Entry {} }

pub fn Logbook.takes_times(self, date: Date) -> Bool {
  date >= @start and @entry_on(date).has_work()
}

pub spec fn Logbook.differs_only_on(self, date: Date, before: Logbook) -> Bool {
  identical(self, Logbook { ..before, entries: @entries })
    and every other: Date { other == date or @entry_on(other) == before.entry_on(other) }
}

pub spec fn Logbook.differs_only_from(self, first: Date, before: Logbook) -> Bool {
  identical(self, Logbook { ..before, entries: @entries })
    and every date: Date { date >= first or @entry_on(date) == before.entry_on(date) }
}

pub fn Logbook.write(edit self, date: Date, take entry: Entry) {
  claim @entry_on(date) == old entry and @differs_only_on(date, old self)

  if entry == Entry {} { _ = @entries.swap_remove(date) } else { @entries[date] = entry }
}

// Returns the days after `first`, up to `last`, that a longer absence goes on to. It passes over
// days that have no contract hours, have times or are already wholly off.
pub fn Logbook.unfilled_workdays_after(self, first: Date, last: Date) -> List<Date> {
  claim every date: Date {
    result.has(date) == (first < date <= last and @is_unfilled_workday(date))
  }

  first.through(last).filter(date => date > first and @is_unfilled_workday(date))
}

fn Logbook.is_unfilled_workday(self, date: Date) -> Bool {
  entry = @entry_on(date)
  @owed_on(date) > 0 and entry.shift is none and entry.has_work()
}

// An ordinary day has contract hours and no absence, and may have times. Her pace goes by these.
pub fn Logbook.is_ordinary_day(self, date: Date) -> Bool {
  entry = @entry_on(date)
  @owed_on(date) > 0 and entry.morning == :work and entry.afternoon == :work
}

// A free workday is an ordinary day that has no times either, so time off there replaces nothing.
pub fn Logbook.is_free_workday(self, date: Date) -> Bool {
  claim result == (@owed_on(date) > 0 and @entry_on(date) == Entry { note: @entry_on(date).note })

  @owed_on(date) > 0 and @entry_on(date).is_blank()
}

pub fn Logbook.next_time_off(self, today: Date) -> Date? {
  @entries.keys().filter(date => date > today and @entries[date].has(:time_off)).min()
}

// Marks how each half of a day is spent. It keeps the note, and drops any times.
pub fn Logbook.mark(edit self, date: Date, morning: Kind, afternoon: Kind) {
  claim @entry_on(date) == Entry { morning, afternoon, note: (old self).entry_on(date).note }
  claim @differs_only_on(date, old self)

  @write(date, Entry { morning, afternoon, note: @entry_on(date).note })
}

pub fn Logbook.with_time_off(take self, date: Date, portion: Portion) -> Logbook {
  claim result.is_booking_of(old self, date, portion)

  @mark(date, if portion == :afternoon { :work } else { :time_off }, :time_off)
  self
}

pub spec fn Logbook.is_booking_of(self, before: Logbook, date: Date, portion: Portion) -> Bool {
  @differs_only_on(date, before) and @entry_on(date).is_booking_of(before.entry_on(date), portion)
}

// A day that's wholly off has no times, so it stays as it is.
pub fn Logbook.set_shift(edit self, date: Date, shift: Shift?) {
  spec before = (old self).entry_on(date)
  claim @entry_on(date) == if before.has_work() { Entry { ..before, shift } } else { before }
  claim @differs_only_on(date, old self)

  entry = @entry_on(date)
  if entry.has_work() { @write(date, Entry { ..entry, shift }) }
}

// Returns the times that it dropped. A break or a stop is ignored if she has yet to start.
pub fn Logbook.punch(edit self, date: Date, next: Phase, now: Time) -> ignorable List<Time> {
  spec before = (old self).entry_on(date)
  claim @entry_on(date) == Entry { ..before, shift: @entry_on(date).shift }
  claim @differs_only_on(date, old self)

  // Whatever is typed ahead, a punch never changes which earlier minutes were work.
  claim every minute in 0..now {
    (@entry_on(date).shift?.is_at_work(minute) else false)
      == (before.shift?.is_at_work(minute) else false)
  }

  claim if before.shift is some(times) {
    @entry_on(date).shift == (times.punched(next, now) else times)
  }

  // A day's first punch starts it at that minute, unless the day is wholly off.
  claim if before.shift is none {
    @entry_on(date).shift
      == if next == :working and before.has_work() {
        some(Shift { stamps: [now], is_over: false })
      } else {
        none
      }
  }

  claim if before.shift is some(times) and (times.start() <= now or next == :working) {
    result == times.stamps.filter(stamp => stamp > now)
  } else {
    result.is_empty()
  }

  shift = @entry_on(date).shift else {
    if next == :working { @set_shift(date, Shift.started_at(now)) }
    return []
  }

  @set_shift(date, shift.punched(next, now) else return [])
  shift.stamps.filter(stamp => stamp > now)
}
