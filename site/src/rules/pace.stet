// How much more than her contract hours she really works.
import time { Date }
import ./day { Day, any_minute }
import ./logbook { Logbook }
import ./minutes { Time }

pub const most_days_measured = 20
pub const fewest_days_measured = 5

pub fn usual_extra(log: Logbook, today: Date) -> Int {
  claim result >= 0

  if log.preferences.extra is some(typed) { typed } else { measured_extra(log, today) }
}

// Returns how much more a day is credited at her pace than its statement shows.
pub fn gain_on(date: Date, log: Logbook, extra: Int, today: Date, now: Time) -> Int {
  proved require extra >= 0

  spec written = log.entry_on(date)
  spec terms = log.contract_on(date)
  spec day = Day.of(log, date, today, now)
  spec supposed = day.credited() + if log.is_ordinary_day(date) { extra } else { 0 }
  claim if date < today or written.has_stop() {
    result == 0
  } else if date == today and written.shift is some(times) {
    earned = times.tally_on_leaving(terms.breaks, now).credited()
    day.credited() + result == terms.capped(max(supposed, earned + day.paid_leave), day.paid_leave)
  } else {
    day.credited() + result == terms.capped(supposed, day.paid_leave)
  }

  // Her pace never counts on a minute that's over the maximum.
  claim if terms.daily_maximum is some(maximum) {
    result == 0 or day.credited() + result <= maximum
  }

  claim never panics

  entry = log.entry_on(date)
  if date < today or entry.has_stop() { return 0 }
  contract = log.contract_on(date)
  shares = entry.shares(contract.owed_on(date))
  var gain = if log.is_ordinary_day(date) { extra } else { 0 }
  if date == today and entry.shift is some(shift) {
    gain = max(gain, shift.tally_on_leaving(contract.breaks, now).credited() - shares.work)
  }

  contract.credit_for(gain, already: shares.work + shares.paid_leave)
}

// Returns the average gain of her latest ordinary days that have a stop.
pub fn measured_extra(log: Logbook, today: Date) -> Int {
  spec measured = measured_gains(log, today)
  claim if measured.size < 5 or measured.sum() < 0 {
    result == 0
  } else {
    result * measured.size <= measured.sum() < (result + 1) * measured.size
  }

  claim result >= 0

  gains = measured_gains(log, today)
  if gains.size < fewest_days_measured { return 0 }
  max(0, gains.sum()) / gains.size
}

fn measured_gains(log: Logbook, today: Date) -> List<Int> {
  spec dates = measured_days(log, today)
  claim result.size == dates.size
    and every i, date in dates { result[i] == gain_by_the_card(log, date) }

  measured_days(log, today).map(date => Day.of(log, date, today, any_minute).change())
}

spec fn gain_by_the_card(log: Logbook, date: Date) -> Int {
  times = log.entry_on(date).shift else return 0
  tally = times.tally(log.contract_on(date).breaks, times.last_stamp())
  log.contract_on(date).capped(tally.worked - tally.deducted, 0) - log.owed_on(date)
}

fn measured_days(log: Logbook, today: Date) -> List<Date> {
  spec measurable = measurable_days(log, today)
  claim result == measurable[max(0, measurable.size - 20)..]
  claim result.size <= 20 and every i in 1..result.size { result[i - 1] < result[i] }
  claim every date in result { log.start <= date < today and is_measurable(log, date) }

  // A day is left out only for twenty later ones.
  claim every date: Date {
    if log.start <= date < today and is_measurable(log, date) and not result.has(date) {
      result.size == 20 and every later in result { date < later }
    }
  }

  all = log.start.through(today).filter(date => date < today and is_measurable(log, date))
  all[max(0, all.size - most_days_measured)..]
}

spec fn measurable_days(log: Logbook, today: Date) -> [Date] {
  log.start.through(today).filter(date => date < today and is_measurable(log, date))
}

fn is_measurable(log: Logbook, date: Date) -> Bool {
  log.entry_on(date).has_stop() and log.is_ordinary_day(date)
}

// So booking time off never changes the extra that the advice supposed.
pub proof fn only_the_past_is_measured(one: Logbook, other: Logbook, today: Date) {
  require one.differs_only_from(today, other)

  claim if usual_extra(one, today) returns first and usual_extra(other, today) returns second {
    first == second
  }

  prove one.start == other.start and one.preferences == other.preferences

  filter_same(
    one.start.through(today),
    date => date < today and is_measurable(one, date),
    date => date < today and is_measurable(other, date),
  )

  prove if measured_gains(one, today) returns first
      and measured_gains(other, today) returns second {
    first == second
  }
}
