// All the time off that she needs, to save the hours that she's warned of.
import time { Date }
import ./forecast { Forecast, Loss, a_log_has_one_forecast, booking_leaves_the_past }
import ./logbook { Logbook }
import ./minutes { Time }
import ./offer { Offer, is_in_time, offers }
import ./time_off { is_never_overdrawn }

// The `days` are in date order. There are none if nothing can be offered.
pub data Plan { loss: Loss, days: List<Offer> }

pub fn Plan.used(self) -> Int { @days.sum(day => day.cost) }
pub fn Plan.saved(self) -> Int { @days.sum(day => day.saved) }
pub fn Plan.still_lost(self) -> Int { @loss.amount - @saved() }

// Returns none if no hours are at risk.
pub fn Plan.of(forecast: Forecast, now: Time) -> Plan? {
  claim result?.loss == forecast.next_loss(now)
  claim if result is some(plan) {
    every i in 1..plan.days.size { plan.days[i - 1].date < plan.days[i].date }
  }

  follow_offers(forecast, try forecast.next_loss(now), now).0
}

// Takes the first offer again and again. Returns the plan, and the forecast with all of it booked.
fn follow_offers(before: Forecast, loss: Loss, now: Time) -> (Plan, Forecast) {
  proved require before.first_loses(loss.month, loss.amount, now)

  spec plan = result.0
  spec after = result.1
  claim plan.loss == loss and after.sets_out_as(before)
  claim every i in 1..plan.days.size { plan.days[i - 1].date < plan.days[i].date }
  claim every day in plan.days { is_fit(day, before, loss) }
  claim is_booked(plan.days, before.log, after.log)
  claim is_never_overdrawn(before, after)
  claim after.lost_at_pace(loss.month, now) == loss.amount - plan.days.sum(day => day.saved)

  // It never stops while something is lost and something is offered.
  claim if after.next_loss(now) is some(left) and left.month == loss.month {
    offers(after, left, now).is_empty()
  }

  var forecast = before, left = loss, days = List<Offer>()
  while left.amount > 0 {
    invariant forecast.sets_out_as(before) and is_never_overdrawn(before, forecast)

    // What's left is just what the month would lose, with the days so far booked.
    invariant forecast.first_loses(left.month, left.amount, now)
    invariant left.month == loss.month and left.amount == loss.amount - days.sum(day => day.saved)
    invariant is_booked(days, before.log, forecast.log)
    invariant every day in days { is_fit(day, before, loss) }
    invariant every i, day in days {
      every j in 0..i { days[j].date != day.date }
    }

    best = offers(forecast, left, now).first() else break
    spec previous = forecast
    prove every day in days { day.date != best.date }
    forecast = forecast.with_time_off(best.date, best.portion)
    proof time_off.booking_saves_as_reckoned(previous, forecast, best.date, best.portion, left, now)
    proof time_off.booking_overdraws_as_reckoned(previous, forecast, best.date, best.portion)
    left.amount -= best.saved
    days.push(best)
  }

  (Plan { loss, days: days.sorted_by(day => day.date.day_number()) }, forecast)
}

pub data OutOfDate {}

pub fn Plan.book(self, edit log: Logbook, today: Date, now: Time) fails OutOfDate {
  spec before = Forecast.of(old log, today)
  claim succeeds == (Plan.of(before, now) == self)

  // It books all of its days or none, and they're free workdays that respect her notice.
  claim if fails { identical(log, old log) } else { is_booked(@days, old log, log) }
  claim if succeeds {
    every day in @days { is_fit(day, before, @loss) }
  }

  // It saves exactly what it said, and never puts her in deficit or deeper in one.
  claim if succeeds and Forecast.of(log, today) returns after {
    before.lost_at_pace(@loss.month, now) - after.lost_at_pace(@loss.month, now) == @saved()
      and after.lost_at_pace(@loss.month, now) == @still_lost()
      and is_never_overdrawn(before, after)
  }

  forecast = Forecast.of(log, today)
  (current, booked) = follow_offers(forecast, forecast.next_loss(now) else fail OutOfDate {}, now)
  if current != self { fail OutOfDate {} }
  proof if Forecast.of(booked.log, today) returns after {
    booking_leaves_the_past(log, booked.log, today)
    a_log_has_one_forecast(after, booked)
  }

  log = booked.log
}

spec fn is_fit(day: Offer, forecast: Forecast, loss: Loss) -> Bool {
  is_in_time(day.date, forecast, loss)
    and day.cost == time_off.cost(day.date, day.portion, forecast.log)
}

// `after` has the time off on each of `days`, and is otherwise the same as `before`.
spec fn is_booked(days: [Offer], before: Logbook, after: Logbook) -> Bool {
  are_taken = every day in days {
    after.entry_on(day.date).is_booking_of(before.entry_on(day.date), day.portion)
  }

  are_others_kept = every date: Date {
    after.entry_on(date) == before.entry_on(date) or any day in days { day.date == date }
  }

  are_taken and are_others_kept and identical(after, Logbook { ..before, entries: after.entries })
}
