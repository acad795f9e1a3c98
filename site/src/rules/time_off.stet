// What a day or an afternoon off would do to the forecast. The advice weighs many days each minute,
// so these answers come without booking anything, and each claims to be what booking would show.
import time { Date }
import ./day { Day }
import ./forecast { Forecast, Loss }
import ./ledger { Statement }
import ./logbook { Logbook }
import ./minutes { DayLength, Time }

// Time off can go on a free workday of the log that respects her notice.
pub fn is_open(date: Date, log: Logbook, today: Date) -> Bool {
  date >= log.start
    and time.days_between(today, date) >= log.preferences.notice
    and log.is_free_workday(date)
}

pub fn cost(date: Date, is_half_day: Bool, log: Logbook) -> DayLength {
  if is_half_day { log.owed_on(date) / 2 } else { log.owed_on(date) }
}

// What an offer says that it costs is what booking it takes off the balance.
pub proof fn booking_costs_the_hours(
  log: Logbook,
  date: Date,
  is_half_day: Bool,
  today: Date,
  now: Time,
) {
  require date >= today and log.is_free_workday(date)

  claim Day.of(log, date, today, now).change()
      - Day.of(log.with_time_off(date, is_half_day), date, today, now).change()
    == cost(date, is_half_day, log)
}

// Returns how far the loss would fall. A day with time off in it gains no extra.
pub fn saving(date: Date, is_half_day: Bool, forecast: Forecast, loss: Loss, now: Time) -> Int {
  claim if is_open(date, forecast.log, forecast.today)
      and forecast.next_loss(now) == loss
      and date <= loss.month.last_day() {
    result == loss.amount - forecast.with_time_off(date, is_half_day).lost_at_pace(loss.month, now)
  }

  min(loss.amount, cost(date, is_half_day, forecast.log) + forecast.gain_on(date, now))
}

// No day of `after` is in deficit, unless it was at least as deep in one before.
pub spec fn is_never_overdrawn(before: Forecast, after: Forecast) -> Bool {
  before.months.size == after.months.size
    and every i, was in before.months { is_month_safe(was, after.months[i]) }
}

spec fn is_month_safe(before: Statement, after: Statement) -> Bool {
  before.days.size == after.days.size and every i in 0..after.days.size {
    after.balance_after(i) >= 0 or after.balance_after(i) >= before.balance_after(i)
  }
}

// Her pace has no part in this, since she won't spend hours that she only expects to earn.
pub fn is_affordable(date: Date, is_half_day: Bool, forecast: Forecast) -> Bool {
  claim if is_open(date, forecast.log, forecast.today) {
    result == is_never_overdrawn(forecast, forecast.with_time_off(date, is_half_day))
  }

  // Each later balance falls by the cost, less what would have been forfeited on the way.
  var fall: Int = cost(date, is_half_day, forecast.log)
  for statement in forecast.months {
    if fall == 0 or statement.month.last_day() < date { continue }
    if statement.readings().any(each => each.date >= date and each.balance < fall) { return false }
    fall = max(0, fall - statement.forfeited)
  }

  true
}
