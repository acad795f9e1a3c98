// Which day to take off, so that surplus is used before it's forfeited.
import time { Date }
import ./day { Day }
import ./entry { Entry }
import ./ledger { Statement }
import ./logbook { Logbook }
import ./minutes { Time }

const friday = 5

// A loss is worth a warning this month, or in either of the next two.
const months_of_warning = 3

// The forecast is the same all day, as day.stet proves, so the offers needn't follow the clock.
const any_minute = 0

// `cost` comes off the balance, and `saved` is the part of it that would have been forfeited.
pub data Offer { key date: Date, is_half_day: Bool, cost: Int, saved: Int }

pub data NotFree {}

pub fn book(edit log: Logbook, date: Date, is_half_day: Bool) fails NotFree {
  claim succeeds == (old log).is_free_workday(date)
  claim if fails { identical(log, old log) } else { log.differs_only_on(date, old log) }
  claim if succeeds {
    log.entry_on(date).afternoon == :time_off
      and log.entry_on(date).morning == if is_half_day { :work } else { :time_off }
  }

  // Taking an offer never costs her times, an absence or a note.
  claim log.entry_on(date) == (old log).entry_on(date)
    or (old log).entry_on(date) == Entry { note: log.entry_on(date).note }

  if not log.is_free_workday(date) { fail NotFree {} }
  log = booked(log, date, is_half_day)
}

fn booked(take log: Logbook, date: Date, is_half_day: Bool) -> Logbook {
  log.book(date, if is_half_day { :work } else { :time_off }, :time_off)
  log
}

// `statement` is the next one that forfeits anything. The best of the offers comes first.
pub data Risk { statement: Statement, offers: List<Offer> }

// `forecast` has the statements from this month on. Other weekdays are offered only if no Friday
// will do, as for someone who doesn't work on Fridays.
pub fn next_risk(log: Logbook, forecast: [Statement], today: Date) -> Risk? {
  // She's warned of the first loss, whenever there's one in the first three months.
  claim (result is none) == every i in 0..min(3, forecast.size) { forecast[i].forfeited == 0 }
  claim if result is some(risk) {
    risk.statement == forecast.first_where(each => each.forfeited != 0)
  }

  claim if result is some(risk) {
    every offer in risk.offers {
      is_in_time(offer.date, risk.statement, log, today) and is_sound(offer, log, forecast, today)
    }
  }

  // An afternoon is offered only if the whole day won't do.
  claim if result is some(risk) {
    every offer in risk.offers {
      offer.is_half_day != helps(offer.date, false, log, forecast, today)
    }
  }

  // Every Friday that would help is offered. If there's none, so is every other day that would.
  claim if result is some(risk) {
    every date: Date {
      if is_in_time(date, risk.statement, log, today)
          and (date.weekday() == 5 or not has_friday(risk.offers))
          and can_help(date, log, forecast, today) {
        is_offered(date, risk.offers)
      }
    }
  }

  claim if result is some(risk) and has_friday(risk.offers) {
    every offer in risk.offers { offer.date.weekday() == 5 }
  }

  claim if result is some(risk) {
    every i in 1..risk.offers.size {
      (better, worse) = (risk.offers[i - 1], risk.offers[i])
      better.saved > worse.saved or (better.saved == worse.saved and better.date >= worse.date)
    }
  }

  soon = forecast[..min(months_of_warning, forecast.size)]
  statement = try soon.first_where(each => each.forfeited > 0)
  dates = max(today, log.start).through(statement.month.last_day())
  fridays = dates.filter(date => date.weekday() == friday)
  prove every date: Date { dates.has(date) == is_in_time(date, statement, log, today) }
  prove every date: Date {
    fridays.has(date) == (dates.has(date) and date.weekday() == 5)
  }

  var offers = offers_for(fridays, log, forecast, today)
  if offers.is_empty() { offers = offers_for(dates, log, forecast, today) }

  spec unsorted = offers
  prove every date in fridays {
    if can_help(date, log, forecast, today) { is_offered(date, unsorted) }
  }

  prove has_friday(unsorted) or every date in dates {
    if can_help(date, log, forecast, today) { is_offered(date, unsorted) }
  }

  // Of those that save the most, the latest gives her employer the most notice.
  offers.sort_by(offer => (-offer.saved, -offer.date.day_number()))
  prove every offer in unsorted { offers.has(offer) }
  prove every date: Date {
    if is_offered(date, unsorted) { is_offered(date, offers) }
  }

  prove if has_friday(unsorted) { has_friday(offers) }
  Risk { statement, offers }
}

spec fn is_offered(date: Date, offers: [Offer]) -> Bool {
  any offer in offers { offer.date == date }
}

spec fn has_friday(offers: [Offer]) -> Bool {
  any offer in offers { offer.date.weekday() == 5 }
}

spec fn can_help(date: Date, log: Logbook, forecast: [Statement], today: Date) -> Bool {
  helps(date, false, log, forecast, today) or helps(date, true, log, forecast, today)
}

spec fn is_in_time(date: Date, loss: Statement, log: Logbook, today: Date) -> Bool {
  date >= today and date >= log.start and date <= loss.month.last_day()
}

// Time off helps if it's on a workday that's still free, saves something, and never puts her in
// deficit, or deeper in one, on any day of the forecast.
spec fn helps(
  date: Date,
  is_half_day: Bool,
  log: Logbook,
  forecast: [Statement],
  today: Date,
) -> Bool {
  opaque

  if not log.is_free_workday(date) { return false }
  after = forecast_with(date, is_half_day, log, forecast, today)
  after.sum(each => each.forfeited) < forecast.sum(each => each.forfeited)
    and after.size == forecast.size
    and every i, before in forecast { is_never_overdrawn(before, after[i]) }
}

spec fn is_never_overdrawn(before: Statement, after: Statement) -> Bool {
  before.days.size == after.days.size and every i in 0..after.days.size {
    after.balance_after(i) >= 0 or after.balance_after(i) >= before.balance_after(i)
  }
}

// Booking an offer really does cost and save what it says.
spec fn is_sound(offer: Offer, log: Logbook, forecast: [Statement], today: Date) -> Bool {
  opaque

  Offer { date, is_half_day, cost, saved } = offer
  after = forecast_with(date, is_half_day, log, forecast, today)
  helps(date, is_half_day, log, forecast, today)
    and saved == forecast.sum(each => each.forfeited) - after.sum(each => each.forfeited)
    and cost == hours_off(date, is_half_day, log)
}

spec fn hours_off(date: Date, is_half_day: Bool, log: Logbook) -> Int {
  log.owed_on(date) / if is_half_day { 2 } else { 1 }
}

fn offers_for(dates: [Date], log: Logbook, forecast: [Statement], today: Date) -> List<Offer> {
  claim every offer in result {
    dates.has(offer.date) and is_sound(offer, log, forecast, today)
  }

  claim every offer in result {
    offer.is_half_day != helps(offer.date, false, log, forecast, today)
  }

  claim every date in dates {
    if can_help(date, log, forecast, today) { is_offered(date, result) }
  }

  dates.filter_map(
    date => offer_for(date, false, log, forecast, today)
      else offer_for(date, true, log, forecast, today)
  )
}

fn offer_for(
  date: Date,
  is_half_day: Bool,
  log: Logbook,
  forecast: [Statement],
  today: Date,
) -> Offer? {
  claim (result is not none) == helps(date, is_half_day, log, forecast, today)
  claim if result is some(offer) {
    offer.date == date
      and offer.is_half_day == is_half_day
      and is_sound(offer, log, forecast, today)
  }

  if not log.is_free_workday(date) { return none }
  after = forecast_with(date, is_half_day, log, forecast, today)
  saved = forecast.sum(each => each.forfeited) - after.sum(each => each.forfeited)
  if saved <= 0 { return none }
  for i, before in forecast {
    if not is_affordable(before, after[i]) { return none }
  }

  owed = log.owed_on(date)
  Offer { date, is_half_day, cost: if is_half_day { owed / 2 } else { owed }, saved }
}

// Books the time off in a copy of the log, and works the same months out again.
fn forecast_with(
  date: Date,
  is_half_day: Bool,
  log: Logbook,
  forecast: [Statement],
  today: Date,
) -> List<Statement> {
  claim result.size == forecast.size
  claim every i, statement in result {
    statement.month == forecast[i].month
      and statement.opening == (if i == 0 { forecast[0].opening } else { result[i - 1].closing })
      and statement.is_true_to(booked(log, date, is_half_day), today, any_minute)
  }

  first = forecast.first() else return []
  ledger.carry(
    booked(log, date, is_half_day),
    forecast.map(each => each.month),
    first.opening,
    today,
    any_minute,
  )
}

fn is_affordable(before: Statement, after: Statement) -> Bool {
  claim result == is_never_overdrawn(before, after)

  (was, becomes) = (before.readings(), after.readings())
  was.size == becomes.size
    and every i, reading in becomes { reading.balance >= min(0, was[i].balance) }
}

// What an offer says that it costs is what booking it takes off the balance.
pub proof fn booking_costs_the_hours(
  log: Logbook,
  date: Date,
  is_half_day: Bool,
  today: Date,
  now: Time,
) {
  require date >= today and log.is_free_workday(date)

  claim Day.of(log, date, today, now).change()
      - Day.of(booked(log, date, is_half_day), date, today, now).change()
    == hours_off(date, is_half_day, log)
}
