// The monthly statements, which carry the balance from the first day into the forecast.
import time { Date, YearMonth }
import ./contract { Limit }
import ./day { Day }
import ./logbook { Logbook }

const months_of_forecast = 12

// Only this file can make a Statement, so every one that the page shows adds up.
pub type Statement {
  pub readonly month: YearMonth,
  pub readonly days: List<Day>,
  pub readonly limit: Limit?,
  pub readonly opening: Int,
  pub readonly credited: Int,
  pub readonly owed: Int,
  pub readonly forfeited: Int,
  pub readonly closing: Int,
}
  claim @opening + @credited - @owed - @forfeited == @closing
  claim @credited == @days.sum(day => day.credited()) and @owed == @days.sum(day => day.owed)
  // No more than the limit is carried over.
  claim if @limit is some(limit) { @closing <= limit }
  // No minute is lost that could have been kept, and a deficit is never written off.
  claim @forfeited == 0 or (@forfeited > 0 and @limit == @closing)

fn Statement.of(log: Logbook, month: YearMonth, opening: Int, today: Date) -> Statement {
  claim result.month == month and result.opening == opening
  claim result.limit == log.contract_on(month.last_day()).carryover_limit

  // Every day of the month since the start is counted, and just once.
  spec dates = max(month.first_day(), log.start).through(month.last_day())
  claim result.days.size == dates.size
  claim every i, date in dates { result.days[i] == Day.of(log, date, today) }

  days = max(month.first_day(), log.start)
    .through(month.last_day())
    .map(date => Day.of(log, date, today))
  (credited, owed) = (days.sum(day => day.credited()), days.sum(day => day.owed))
  reached = opening + credited - owed
  limit = log.contract_on(month.last_day()).carryover_limit
  closing = if limit is some(most) { min(reached, most) } else { reached }
  Statement { month, days, limit, opening, credited, owed, forfeited: reached - closing, closing }
}

// Returns a statement for each of `months`, the first of which opens with `opening`.
pub fn carry(log: Logbook, months: [YearMonth], opening: Int, today: Date) -> List<Statement> {
  claim result.size == months.size
  claim every i, statement in result {
    statement.month == months[i]
      and statement.opening == if i == 0 { opening } else { result[i - 1].closing }
  }

  var carried = List<Statement>()
  for month in months {
    carried.push(Statement.of(log, month, carried.last()?.closing else opening, today))
  }

  carried
}

// Returns every statement from the start of the log to the end of the forecast.
pub fn statements(log: Logbook, today: Date) -> List<Statement> {
  last = max(today, log.start).year_month().plus_months(months_of_forecast)
    else panic("the clock is nowhere near the year 9999")
  carry(log, log.start.year_month().through(last), log.opening, today)
}

// The balance at the end of a day, before anything is forfeited.
pub data Reading { key date: Date, balance: Int, is_forecast: Bool }

pub fn Statement.readings(self) -> List<Reading> {
  claim result.size == @days.size
  claim every i, reading in result {
    reading.date == @days[i].date
      and reading.balance == @opening + @days[..i + 1].sum(day => day.change())
  }

  var readings = List<Reading>(), balance = @opening
  for day in @days {
    balance += day.change()
    readings.push(Reading { date: day.date, balance, is_forecast: not day.status.is_counted })
  }

  readings
}

// Returns the balance so far, leaving out the days that are only forecast.
pub fn Statement.balance_so_far(self) -> Int {
  @opening + @days.sum(day => if day.status.is_counted { day.change() } else { 0 })
}
