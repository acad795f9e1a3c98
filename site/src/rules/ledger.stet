// The monthly statements, which carry the balance from the first day into the forecast.
import time { Date, YearMonth }
import ./contract { Limit }
import ./day { Day }
import ./logbook { Logbook, Preferences }
import ./minutes { Time }

const months_of_forecast = 12

// Only this file can make a Statement, so every one that the page shows adds up.
pub type Statement {
  pub readonly month: YearMonth,
  pub readonly days: List<Day>,
  pub readonly limit: Limit?,
  pub readonly opening: Int,
  pub readonly credited: Int,
  pub readonly owed: Int,
  pub readonly forfeited: Int,
  pub readonly closing: Int,
}
  claim @opening + @credited - @owed - @forfeited == @closing
  claim @credited == @days.sum(day => day.credited()) and @owed == @days.sum(day => day.owed)
  // No more than the limit is carried over.
  claim if @limit is some(limit) { @closing <= limit }
  // No minute is lost that could have been kept, and a deficit is never written off.
  claim @forfeited == 0 or (@forfeited > 0 and @limit == @closing)

// The limit is that of the contract on the month's last day, and every day of the month since the
// start is counted, just once.
pub spec fn Statement.is_true_to(self, log: Logbook, today: Date, now: Time) -> Bool {
  dates = max(@month.first_day(), log.start).through(@month.last_day())
  @limit == log.contract_on(@month.last_day()).carryover_limit
    and @days.size == dates.size
    and every i, date in dates {
      Day.of(log, date, today, now) returns _ and @days[i] == Day.of(log, date, today, now)
    }
}

fn Statement.of(log: Logbook, month: YearMonth, opening: Int, today: Date, now: Time) -> Statement {
  claim result.month == month and result.opening == opening
  claim result.is_true_to(log, today, now)

  // Until today's stop has come, the balance so far has just the days before today.
  claim if log.entry_on(today).shift is some(times)
      and (not times.is_over or now < times.last_stamp()) {
    every day in result.days { day.status.is_counted == (day.date < today) }
  }

  days = max(month.first_day(), log.start)
    .through(month.last_day())
    .map(date => Day.of(log, date, today, now))
  (credited, owed) = (days.sum(day => day.credited()), days.sum(day => day.owed))
  reached = opening + credited - owed
  limit = log.contract_on(month.last_day()).carryover_limit
  closing = if limit is some(most) { min(reached, most) } else { reached }
  Statement { month, days, limit, opening, credited, owed, forfeited: reached - closing, closing }
}

// Returns a statement for each of `months`, the first of which opens with `opening`.
pub fn carry(
  log: Logbook,
  months: [YearMonth],
  opening: Int,
  today: Date,
  now: Time,
) -> List<Statement> {
  claim result.size == months.size
  claim every i, statement in result {
    statement.month == months[i]
      and statement.opening == if i == 0 { opening } else { result[i - 1].closing }
  }

  claim every statement in result { statement.is_true_to(log, today, now) }

  var carried = List<Statement>()
  for month in months {
    carried.push(Statement.of(log, month, carried.last()?.closing else opening, today, now))
  }

  carried
}

// Returns every statement from the start of the log to the end of the forecast.
pub fn statements(log: Logbook, today: Date, now: Time) -> List<Statement> {
  // The first month is the one that she started in, and opens with the balance that she gave.
  claim result.size > 0
  claim result[0].month == log.start.year_month() and result[0].opening == log.opening

  // No month is skipped or repeated, and each opens with what the one before it closed with.
  claim every i in 1..result.size {
    result[i - 1].month.months_until(result[i].month) == 1
      and result[i].opening == result[i - 1].closing
  }

  claim max(today, log.start).year_month().months_until(result[result.size - 1].month) == 12
  claim every statement in result { statement.is_true_to(log, today, now) }

  // However many years go by, no minute appears or vanishes without a statement showing it.
  claim every i, statement in result {
    statement.closing
      == log.opening + result[..i + 1].sum(each => each.credited - each.owed - each.forfeited)
  }

  last = max(today, log.start).year_month().plus_months(months_of_forecast)
    else panic("the clock is nowhere near the year 9999")
  carry(log, months_through(log.start.year_month(), last), log.opening, today, now)
}

// The balance is read from a statement, so her extra and her notice can't change that either.
pub proof fn preferences_change_no_statement(
  log: Logbook,
  preferences: Preferences,
  today: Date,
  now: Time,
) {
  claim if statements(log, today, now) returns before
      and statements(Logbook { ..log, preferences }, today, now) returns after {
    before == after
  }
}

// YearMonth.through gives the same list, but has no claims for a proof to use.
fn months_through(first: YearMonth, last: YearMonth) -> List<YearMonth> {
  claim result.size == max(0, first.months_until(last) + 1)
  claim every i, month in result { first.months_until(month) == i }

  var months = List<YearMonth>()
  for i in 0..=first.months_until(last) {
    months.push(first.plus_months(i) else panic("it's no later than the last month"))
  }

  months
}

// Returns the statements from this month on, or all of them if the log hasn't begun.
pub fn forecast(all: [Statement], today: Date) -> List<Statement> {
  first = all.first() else return []
  all[first.month.months_until(today.year_month()).clamp(0, all.size)..]
}

pub proof fn the_forecast_begins_this_month(log: Logbook, today: Date, now: Time) {
  claim if statements(log, today, now) returns all {
    ahead = forecast(all, today)
    ahead.size == 13
      and ahead[0].month == max(today, log.start).year_month()
      and ahead == all[all.size - 13..]
  }
}

pub proof fn only_the_past_opens_the_forecast(
  one: Logbook,
  other: Logbook,
  today: Date,
  now: Time,
) {
  require one.differs_only_from(today, other)

  claim if statements(one, today, now) returns first
      and statements(other, today, now) returns second {
    first.size == second.size
      and every i in 0..=first.size - 13 { first[i].opening == second[i].opening }
  }

  if statements(one, today, now) returns first and statements(other, today, now) returns second {
    prove every i, each in first { one.start.year_month().months_until(each.month) == i }
    prove every i, each in second { one.start.year_month().months_until(each.month) == i }
    prove first.size == second.size

    prove every i in 0..first.size - 13 {
      if first[i].opening == second[i].opening { first[i].closing == second[i].closing }
    } by {
      a_past_month_is_settled(first[i], second[i], one, other, today, now)
    }
  }
}

proof fn a_past_month_is_settled(
  first: Statement,
  second: Statement,
  one: Logbook,
  other: Logbook,
  today: Date,
  now: Time,
) {
  require one.differs_only_from(today, other)
  require first.is_true_to(one, today, now) and second.is_true_to(other, today, now)
  require first.month == second.month and first.month.last_day() < today

  claim if first.opening == second.opening { first.closing == second.closing }

  prove every i, day in first.days { day.date < today and day.date == second.days[i].date }
  prove every i, day in first.days { day == second.days[i] }
}

// The balance at the end of a day, before anything is forfeited.
pub data Reading { key date: Date, balance: Int, is_forecast: Bool }

pub spec fn Statement.balance_after(self, nth_day: Int) -> Int {
  @opening + @days[..nth_day + 1].sum(day => day.change())
}

pub fn Statement.readings(self) -> List<Reading> {
  claim result.size == @days.size
  claim every i, reading in result {
    reading.date == @days[i].date
      and reading.is_forecast != @days[i].status.is_counted
      and reading.balance == @balance_after(i)
  }

  var readings = List<Reading>(), balance = @opening
  for day in @days {
    balance += day.change()
    readings.push(Reading { date: day.date, balance, is_forecast: not day.status.is_counted })
  }

  readings
}

// Returns the balance so far, leaving out the days that are only forecast.
pub fn Statement.balance_so_far(self) -> Int {
  claim result == @opening + @days.filter(day => day.status.is_counted).sum(day => day.change())

  @opening + @days.sum(day => if day.status.is_counted { day.change() } else { 0 })
}
