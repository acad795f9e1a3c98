// The months ahead, and what they would lose at her pace.
import time { Date, YearMonth }
import ./day { any_minute }
import ./entry { Portion }
import ./ledger { Statement }
import ./logbook { Logbook }
import ./minutes { Time }
import ./pace

// A loss is worth a warning this month, or in either of the next two.
const months_of_warning = 3

// `months` has the statements from this month on, which suppose contract hours.
// Only this file can make a Forecast, so each is true to its log.
pub type Forecast {
  pub readonly log: Logbook,
  pub readonly today: Date,
  pub readonly extra: Int,
  pub readonly months: List<Statement>,
}
  claim @extra >= 0 and @months.size == 13
  claim every i, statement in @months {
    max(@today, @log.start).year_month().months_until(statement.month) == i
  }
  claim every statement in @months { statement.is_true_to(@log, @today, any_minute) }
  claim every i in 1..@months.size { @months[i].opening == @months[i - 1].closing }

pub fn Forecast.of(log: Logbook, today: Date) -> Forecast {
  claim identical(result.log, log) and result.today == today
  claim result.extra == pace.usual_extra(log, today)
  claim result.months == ledger.forecast(ledger.statements(log, today, any_minute), today)

  proof ledger.the_forecast_begins_this_month(log, today, any_minute)
  months = ledger.forecast(ledger.statements(log, today, any_minute), today)
  Forecast { log, today, extra: pace.usual_extra(log, today), months }
}

// Books the time off in the forecast's own log. No earlier month has to be worked out again.
pub fn Forecast.with_time_off(take self, date: Date, portion: Portion) -> Forecast {
  require date >= @today

  claim result.is_booking_of(old self, date, portion)

  log = @log.with_time_off(date, portion)
  months =
    ledger.carry(log, @months.map(each => each.month), @months[0].opening, @today, any_minute)
  Forecast { log, today: @today, extra: @extra, months }
}

pub spec fn Forecast.is_booking_of(self, before: Forecast, date: Date, portion: Portion) -> Bool {
  @sets_out_as(before) and @log.is_booking_of(before.log, date, portion)
}

// They agree on all that comes from the past.
pub spec fn Forecast.sets_out_as(self, other: Forecast) -> Bool {
  @today == other.today and @extra == other.extra and @months[0].opening == other.months[0].opening
}

// So the forecast that comes of booking time off is the one that the new log gives afresh.
pub proof fn booking_leaves_the_past(before: Logbook, after: Logbook, today: Date) {
  require after.differs_only_from(today, before)

  claim if Forecast.of(before, today) returns was and Forecast.of(after, today) returns becomes {
    becomes.sets_out_as(was)
  }

  pace.only_the_past_is_measured(after, before, today)
  ledger.only_the_past_opens_the_forecast(after, before, today, any_minute)
}

pub proof fn a_log_has_one_forecast(one: Forecast, other: Forecast) {
  require one.sets_out_as(other) and identical(one.log, other.log)

  claim identical(one, other)

  prove every i in 0..13 { one.months[i].month == other.months[i].month }
  prove every i in 0..13 {
    one.months[i].days == other.months[i].days and one.months[i].limit == other.months[i].limit
  }

  prove every i in 0..13 { one.months[i] == other.months[i] }
}

// Returns what her pace adds to a day. It adds nothing after the first month.
pub fn Forecast.gain_on(self, date: Date, now: Time) -> Int {
  claim result >= 0

  if date > @months[0].month.last_day() { return 0 }
  pace.gain_on(date, @log, @extra, @today, now)
}

pub spec fn Forecast.gain(self, now: Time) -> Int {
  claim result >= 0

  @months[0].days.sum(day => @gain_on(day.date, now))
}

// The balance that a month ends with at her pace, before its limit applies.
pub spec fn Forecast.reached_at_pace(self, nth: Int, now: Time) -> Int {
  require 0 <= nth < @months.size

  opening = if nth == 0 {
    @months[0].opening + @gain(now)
  } else {
    reached = @reached_at_pace(nth - 1, now)
    if @months[nth - 1].limit is some(limit) { min(reached, limit) } else { reached }
  }

  opening + @months[nth].credited - @months[nth].owed
}

pub spec fn Forecast.lost_at_pace(self, month: YearMonth, now: Time) -> Int {
  nth = @months[0].month.months_until(month)
  limit = @months.get(nth)?.limit else return 0
  max(0, @reached_at_pace(nth, now) - limit)
}

// `month` is among the first three and loses `amount`, and those before it lose nothing.
pub spec fn Forecast.first_loses(self, month: YearMonth, amount: Int, now: Time) -> Bool {
  nth = @months[0].month.months_until(month)
  0 <= nth < 3
    and @lost_at_pace(month, now) == amount
    and every i in 0..nth { @lost_at_pace(@months[i].month, now) == 0 }
}

pub data Loss { month: YearMonth, amount: Int }

// She's warned of the first loss at her pace, whenever there's one in the first three months.
pub fn Forecast.next_loss(self, now: Time) -> Loss? {
  claim (result is none) == every i in 0..3 { @lost_at_pace(@months[i].month, now) == 0 }
  claim if result is some(loss) {
    loss.amount > 0 and @first_loses(loss.month, loss.amount, now)
  }

  // Her pace never hides a loss that the statements show.
  claim every each in @months[..3] {
    if each.forfeited > 0 { result is some(loss) and loss.month <= each.month }
  }

  // Until a month loses something, all that her pace gains is carried over.
  gain = @months[0].days.sum(day => @gain_on(day.date, now))
  prove gain == @gain(now)
  for i, statement in @months[..months_of_warning] {
    invariant @reached_at_pace(i, now) == @months[i].closing + @months[i].forfeited + gain

    // No earlier month loses anything, at her pace or in its statement.
    invariant every j in 0..i {
      @lost_at_pace(@months[j].month, now) == 0 and @months[j].forfeited == 0
    }

    limit = statement.limit else continue
    amount = statement.closing + statement.forfeited + gain - limit
    if amount > 0 { return Loss { month: statement.month, amount } }
  }

  none
}
