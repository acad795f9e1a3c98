// What a day or an afternoon off would do to the forecast. The advice weighs many days each minute,
// so these answers come without booking anything, and a lemma shows that booking would agree.
import time { Date, YearMonth }
import ./day { Day, any_minute }
import ./entry { Portion }
import ./forecast { Forecast, Loss }
import ./ledger { Statement }
import ./logbook { Logbook }
import ./minutes { DayLength, Time }

part time_off_proofs

// Time off can go on a free workday of the log that respects her notice.
pub fn is_open(date: Date, log: Logbook, today: Date) -> Bool {
  date >= log.start
    and time.days_between(today, date) >= log.preferences.notice
    and log.is_free_workday(date)
}

// Time off costs its hours, apart from any that the daily maximum would have cut anyway.
pub fn cost(date: Date, portion: Portion, log: Logbook) -> DayLength {
  spec hours = log.owed_on(date) / if portion == :afternoon { 2 } else { 1 }
  claim if log.contract_on(date).daily_maximum is some(maximum) and maximum < log.owed_on(date) {
    result == max(0, hours - (log.owed_on(date) - maximum))
  } else {
    result == hours
  }

  contract = log.contract_on(date)
  owed = contract.owed_on(date)
  still_worked = if portion == :afternoon { owed - owed / 2 } else { 0 }
  contract.credit_for(owed - still_worked, already: still_worked)
}

// What an offer says that it costs is what booking it takes off the balance.
pub proof fn booking_costs_the_hours(
  log: Logbook,
  date: Date,
  portion: Portion,
  today: Date,
  now: Time,
) {
  require date >= today and log.is_free_workday(date)

  claim Day.of(log, date, today, now).change()
      - Day.of(log.with_time_off(date, portion), date, today, now).change()
    == cost(date, portion, log)
}

// Returns how far the loss would fall. A day with time off in it gains no extra.
pub fn saving(date: Date, portion: Portion, forecast: Forecast, loss: Loss, now: Time) -> Int {
  // Whatever the maximum is, a whole workday saves something.
  claim if portion == :whole_day and loss.amount > 0 and forecast.log.owed_on(date) > 0 {
    result > 0
  }

  min(loss.amount, cost(date, portion, forecast.log) + forecast.gain_on(date, now))
}

// It's just what booking saves, and no earlier month begins to lose anything.
pub proof fn booking_saves_as_reckoned(
  before: Forecast,
  after: Forecast,
  date: Date,
  portion: Portion,
  loss: Loss,
  now: Time,
) {
  require after.is_booking_of(before, date, portion) and is_open(date, before.log, before.today)
  require before.first_loses(loss.month, loss.amount, now) and date <= loss.month.last_day()

  claim after.first_loses(loss.month, loss.amount - saving(date, portion, before, loss, now), now)

  nth = before.months[0].month.months_until(loss.month)
  prove before.months[nth].month == loss.month and after.months[0].month == before.months[0].month
  the_pace_falls(before, after, date, portion, now, nth)
}

// No day of `after` is in deficit, unless it was at least as deep in one before.
pub spec fn is_never_overdrawn(before: Forecast, after: Forecast) -> Bool {
  before.months.size == after.months.size
    and every i, was in before.months { is_month_safe(was, after.months[i]) }
}

spec fn is_month_safe(before: Statement, after: Statement) -> Bool {
  before.days.size == after.days.size and every i in 0..after.days.size {
    after.balance_after(i) >= 0 or after.balance_after(i) >= before.balance_after(i)
  }
}

// Her pace has no part in this, since she won't spend hours that she only expects to earn.
pub fn is_affordable(date: Date, portion: Portion, forecast: Forecast) -> Bool {
  spec hours = cost(date, portion, forecast.log)
  claim result == every i in 0..13 {
    can_bear(forecast.months[i], date, fall_in(i, forecast, date, hours))
  }

  // Each later balance falls by the cost, less what would have been forfeited on the way.
  var fall: Int = cost(date, portion, forecast.log)
  for i, statement in forecast.months {
    invariant fall == fall_in(i, forecast, date, hours)
    invariant every j in 0..i {
      can_bear(forecast.months[j], date, fall_in(j, forecast, date, hours))
    }

    if fall == 0 or statement.month.last_day() < date { continue }
    if statement.readings().any(each => each.date >= date and each.balance < fall) { return false }
    fall = max(0, fall - statement.forfeited)
  }

  true
}

pub proof fn booking_overdraws_as_reckoned(
  before: Forecast,
  after: Forecast,
  date: Date,
  portion: Portion,
) {
  require after.is_booking_of(before, date, portion) and is_open(date, before.log, before.today)

  claim if is_affordable(date, portion, before) returns answer {
    answer == is_never_overdrawn(before, after)
  }

  hours = cost(date, portion, before.log)
  prove every i in 0..13 {
    can_bear(before.months[i], date, fall_in(i, before, date, hours))
      == is_month_safe(before.months[i], after.months[i])
  } by {
    the_fall_is_carried(before, after, date, portion, i)
  }
}
