// What one day adds to the balance, or takes from it.
import time { Date }
import ./entry { Entry }
import ./logbook { Logbook }
import ./minutes { DayLength, Time }
import ./shift { Tally }

// A day's figures are the same at every minute, as `the_forecast_ignores_the_minute` proves below.
// So code that needs only those passes this for `now`.
pub const any_minute = 0

// A day that's `missing` its times, or that was left `unfinished`, counts for just what was typed.
// Today is `ongoing` until its stop comes. That and the days `ahead` count only in the forecast.
pub table Status | is_counted: Bool | needs_times: Bool {
  settled        | true             | false
  missing        | true             | true
  unfinished     | true             | true
  ongoing        | false            | false
  ahead          | false            | false
}

// `expected` is work that hasn't been done yet, which the forecast takes on trust. `cut` is the
// work, done or expected, that's over the daily maximum.
pub data Day {
  key date: Date,
  status: Status,
  owed: DayLength,
  tally: Tally,
  paid_leave: Size,
  expected: Size,
  cut: Size,
}

pub fn Day.credited(self) -> Int { @tally.credited() + @paid_leave + @expected - @cut }
pub fn Day.change(self) -> Int { @credited() - @owed }

pub fn Day.of(log: Logbook, date: Date, today: Date, now: Time) -> Day {
  spec written = log.entry_on(date)
  spec is_stopped = written.shift is some(times) and times.is_over
  spec has_stop_come = written.shift is some(times) and times.is_over and times.last_stamp() <= now
  spec is_wholly_off = written.morning != :work and written.afternoon != :work
  spec work_due = written.minutes_of(:work, log.owed_on(date))
  claim result.date == date and result.owed == log.owed_on(date)

  // Leave is paid for the halves that are marked so, and for no others.
  claim result.paid_leave == written.paid_minutes(result.owed)

  // The maximum is that of the day's own contract, and applies once a missing break is deducted.
  spec uncut = result.tally.worked - result.tally.deducted + result.paid_leave + result.expected
  claim result.credited() == log.contract_on(date).capped(uncut, result.paid_leave)

  // No day is credited more than its maximum, unless all that it's credited is paid leave.
  claim if log.contract_on(date).daily_maximum is some(maximum) {
    result.credited() <= maximum or result.credited() == result.paid_leave > maximum
  }

  // She loses no minute that her employer would credit, and with no maximum, nothing is cut.
  claim result.cut == 0
    or (log.contract_on(date).daily_maximum is some(maximum) and result.credited() >= maximum)

  // So on any day, the balance moves only by credited work over or under what's due, and by time
  // off.
  claim result.change()
    == result.tally.worked
      - result.tally.deducted
      + result.expected
      - result.cut
      - work_due
      - written.minutes_of(:time_off, result.owed)

  // A day of paid leave leaves the balance unchanged, whatever the contract is.
  claim if written.morning.is_paid_leave and written.afternoon.is_paid_leave {
    result.change() == 0
  }

  claim if written.morning == :time_off and written.afternoon == :time_off {
    result.change() == -result.owed
  }

  // A break is judged by the rules of that day's own contract.
  claim result.tally.deducted
    == log.contract_on(date).breaks.deduction(result.tally.worked, result.tally.rested)

  // On a finished day, every minute between the start and the stop is accounted for.
  claim if written.shift is some(times) and times.is_over {
    result.credited() + result.cut - result.paid_leave
      == times.last_stamp() - times.start() - result.tally.rested - result.tally.deducted
  }

  // A day that was never stopped counts up to its last time, and one with no times has no work.
  claim if written.shift is some(times) and (is_stopped or date < today) {
    result.tally == times.tally(log.contract_on(date).breaks, times.last_stamp())
  } else {
    result.tally == Tally {}
  }

  // The forecast's trust never reaches the real balance, and no day in the past is left out of it.
  claim if result.status.is_counted { result.expected == 0 }
  claim if date < today { result.status.is_counted }

  // Today joins the balance once its stop has come. A day with no stop is trusted to get the work
  // that's due.
  claim if date >= today {
    result.status.is_counted == (date == today and (has_stop_come or is_wholly_off))
      and result.expected == if is_stopped { 0 } else { work_due }
  }

  // The balance never has a minute that she has yet to work today.
  claim if date == today and result.status.is_counted and written.shift is some(times) {
    every minute: Int { minute < now or not times.is_at_work(minute) }
  }

  // No past day costs her hours for want of a time without being pointed out.
  claim result.status.needs_times
    == (date < today and not is_stopped and (written.shift is not none or work_due > 0))

  (entry, contract) = (log.entry_on(date), log.contract_on(date))
  owed = contract.owed_on(date)
  shares = entry.shares(owed)
  status = status_of(entry, shares.work, date, today, now)
  is_known = status.is_counted or entry.has_stop()
  tally = if is_known and entry.shift is some(shift) {
    shift.tally(contract.breaks, shift.last_stamp())
  } else {
    Tally {}
  }

  expected = if is_known { 0 } else { shares.work }
  work = tally.credited() + expected
  cut = work - contract.credit_for(work, already: shares.paid_leave)
  Day { date, status, owed, tally, paid_leave: shares.paid_leave, expected, cut }
}

fn status_of(entry: Entry, work_due: Size, date: Date, today: Date, now: Time) -> Status {
  if date > today { return :ahead }
  if date == today and entry.shift?.planned_stop(now) is not none { return :ongoing }
  if not entry.has_work() or entry.has_stop() { return :settled }
  if date == today { return :ongoing }
  if entry.shift is not none { return :unfinished }
  if work_due > 0 { :missing } else { :settled }
}

// So a change that leaves a day's entry and contract alone leaves its figures alone too.
pub proof fn a_day_stands_alone(one: Logbook, other: Logbook, date: Date, today: Date, now: Time) {
  require one.entry_on(date) == other.entry_on(date)
  require one.contract_on(date) == other.contract_on(date)

  claim Day.of(one, date, today, now) == Day.of(other, date, today, now)
}

// The minute decides only whether today is counted yet. So the forecast is the same all day.
pub proof fn the_forecast_ignores_the_minute(
  log: Logbook,
  date: Date,
  today: Date,
  now: Time,
  then: Time,
) {
  spec (one, other) = (Day.of(log, date, today, now), Day.of(log, date, today, then))
  claim one == Day { ..other, status: one.status } and (date == today or one == other)
}
