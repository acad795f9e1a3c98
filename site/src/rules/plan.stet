// All the time off that she needs, to save the hours that she's warned of.
import time { Date }
import ./day_off { Offer, is_in_time, offers }
import ./entry { Entry }
import ./forecast { Forecast, Loss }
import ./logbook { Logbook }
import ./minutes { Time }
import ./time_off { is_never_overdrawn }

// The `days` are in date order. There are none if nothing can be offered.
pub data Plan { loss: Loss, days: List<Offer> }

pub fn Plan.used(self) -> Int { @days.sum(day => day.cost) }
pub fn Plan.saved(self) -> Int { @days.sum(day => day.saved) }
pub fn Plan.still_lost(self) -> Int { @loss.amount - @saved() }

// Returns none if no hours are at risk.
pub fn Plan.of(forecast: Forecast, now: Time) -> Plan? {
  claim result?.loss == forecast.next_loss(now)
  claim if result is some(plan) {
    every i in 1..plan.days.size { plan.days[i - 1].date < plan.days[i].date }
  }

  follow_offers(forecast, try forecast.next_loss(now), now).0
}

// Takes the first offer again and again. Returns the plan, and the forecast with all of it booked.
fn follow_offers(before: Forecast, loss: Loss, now: Time) -> (Plan, Forecast) {
  var forecast = before, left = loss, days = List<Offer>()
  while left.amount > 0 {
    best = offers(forecast, left, now).first() else break
    forecast = forecast.with_time_off(best.date, best.is_half_day)
    left.amount -= best.saved
    days.push(best)
  }

  (Plan { loss, days: days.sorted_by(day => day.date.day_number()) }, forecast)
}

pub data OutOfDate {}

pub fn Plan.book(self, edit log: Logbook, today: Date, now: Time) fails OutOfDate {
  spec before = Forecast.of(old log, today)
  claim succeeds == (Plan.of(before, now) == self)

  // It books all of its days or none, and they're free workdays that respect her notice.
  claim if fails { identical(log, old log) } else { is_booked(@days, old log, log) }
  claim if succeeds {
    every day in @days {
      is_in_time(day.date, before, @loss)
        and day.cost == time_off.cost(day.date, day.is_half_day, old log)
    }
  }

  // It saves exactly what it said, and never puts her in deficit or deeper in one.
  claim if succeeds {
    after = Forecast.of(log, today)
    before.lost_at_pace(@loss.month, now) - after.lost_at_pace(@loss.month, now) == @saved()
      and after.lost_at_pace(@loss.month, now) == @still_lost()
      and is_never_overdrawn(before, after)
  }

  forecast = Forecast.of(log, today)
  (current, booked) = follow_offers(forecast, forecast.next_loss(now) else fail OutOfDate {}, now)
  if current != self { fail OutOfDate {} }
  log = booked.log
}

// `after` has the time off on each of `days`, and is otherwise the same as `before`.
spec fn is_booked(days: [Offer], before: Logbook, after: Logbook) -> Bool {
  identical(after, Logbook { ..before, entries: after.entries })
    and every day in days {
      after.entry_on(day.date) == Entry {
        morning: if day.is_half_day { :work } else { :time_off },
        afternoon: :time_off,
        note: before.entry_on(day.date).note,
      }
    }
    and every date: Date {
      after.entry_on(date) == before.entry_on(date) or any day in days { day.date == date }
    }
}
