// The months ahead, and what they would lose at her pace.
import time { Date, YearMonth }
import ./ledger { Statement }
import ./logbook { Logbook }
import ./minutes { Time }
import ./pace

// A loss is worth a warning this month, or in either of the next two.
const months_of_warning = 3

// The statements' figures are the same all day, as day.stet proves. Only her pace follows the
// clock.
const any_minute = 0

// `months` has the statements from this month on, which suppose contract hours.
// Only this file can make a Forecast, so each is true to its log.
pub type Forecast {
  pub readonly log: Logbook,
  pub readonly today: Date,
  pub readonly extra: Int,
  pub readonly months: List<Statement>,
}
  claim @extra == pace.usual_extra(@log, @today)
  claim @months == ledger.forecast(ledger.statements(@log, @today, any_minute), @today)

pub fn Forecast.of(log: Logbook, today: Date) -> Forecast {
  months = ledger.forecast(ledger.statements(log, today, any_minute), today)
  Forecast { log, today, extra: pace.usual_extra(log, today), months }
}

// Books the time off in the forecast's own log. No earlier month has to be worked out again.
pub fn Forecast.with_time_off(take self, date: Date, is_half_day: Bool) -> Forecast {
  require date >= @today

  log = @log.with_time_off(date, is_half_day)
  months =
    ledger.carry(log, @months.map(each => each.month), @months[0].opening, @today, any_minute)
  Forecast { log, today: @today, extra: @extra, months }
}

// Returns what her pace adds to a day. It adds nothing after the first month.
pub fn Forecast.gain_on(self, date: Date, now: Time) -> Int {
  if date > @months[0].month.last_day() { return 0 }
  pace.gain_on(date, @log, @extra, @today, now)
}

fn Forecast.gain(self, now: Time) -> Int { @months[0].days.sum(day => @gain_on(day.date, now)) }

// The balance that a month ends with at her pace, before its limit applies.
spec fn Forecast.reached_at_pace(self, nth: Int, now: Time) -> Int {
  opening = if nth <= 0 {
    @months[0].opening + @gain(now)
  } else {
    reached = @reached_at_pace(nth - 1, now)
    if @months[nth - 1].limit is some(limit) { min(reached, limit) } else { reached }
  }

  opening + @months[nth].credited - @months[nth].owed
}

pub spec fn Forecast.lost_at_pace(self, month: YearMonth, now: Time) -> Int {
  nth = @months[0].month.months_until(month)
  limit = @months.get(nth)?.limit else return 0
  max(0, @reached_at_pace(nth, now) - limit)
}

pub data Loss { month: YearMonth, amount: Int }

// She's warned of the first loss at her pace, whenever there's one in the first three months.
pub fn Forecast.next_loss(self, now: Time) -> Loss? {
  claim (result is none) == every i in 0..3 { @lost_at_pace(@months[i].month, now) == 0 }
  claim if result is some(loss) {
    loss.amount == @lost_at_pace(loss.month, now) and loss.amount > 0 and every each in @months {
      each.month >= loss.month or @lost_at_pace(each.month, now) == 0
    }
  }

  // Her pace never hides a loss that the statements show.
  claim every each in @months[..3] {
    if each.forfeited > 0 { result is some(loss) and loss.month <= each.month }
  }

  // Until a month loses something, all that her pace gains is carried over.
  gain = @gain(now)
  for statement in @months[..months_of_warning] {
    limit = statement.limit else continue
    amount = statement.closing + statement.forfeited + gain - limit
    if amount > 0 { return Loss { month: statement.month, amount } }
  }

  none
}
