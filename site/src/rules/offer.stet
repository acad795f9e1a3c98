// Which time off to offer her, so that surplus is used before it's forfeited, and booking an offer.
// time_off.stet works out what each day or afternoon would cost and save.
import time { Date }
import ./entry { Entry, Portion }
import ./forecast { Forecast, Loss, booking_leaves_the_past }
import ./logbook { Logbook }
import ./minutes { Time }
import ./time_off { is_affordable, is_never_overdrawn, is_open, saving }

const friday = 5

// `cost` comes off the balance, and `saved` is the fall in the loss that she's warned of.
pub data Offer { key date: Date, portion: Portion, cost: Int, saved: Int }

pub type Refusal = not_free | too_soon | overdraws

// The offer is judged again, since another tab or midnight may have overtaken it.
pub fn book(edit log: Logbook, date: Date, portion: Portion, today: Date) fails Refusal {
  spec before = Forecast.of(old log, today)
  claim succeeds == (is_open(date, old log, today) and is_affordable(date, portion, before))
  claim if fails { identical(log, old log) } else { log.differs_only_on(date, old log) }
  claim if succeeds {
    log.entry_on(date).afternoon == :time_off
      and log.entry_on(date).morning == if portion == :afternoon { :work } else { :time_off }
  }

  // Taking an offer never costs her times, an absence or a note.
  claim log.entry_on(date) == (old log).entry_on(date)
    or (old log).entry_on(date) == Entry { note: log.entry_on(date).note }

  // Nor does it ever put her in deficit, or deeper in one.
  claim if succeeds and Forecast.of(log, today) returns after { is_never_overdrawn(before, after) }

  if not log.is_free_workday(date) { fail Refusal.not_free }
  if not is_open(date, log, today) { fail Refusal.too_soon }
  forecast = Forecast.of(log, today)
  if not is_affordable(date, portion, forecast) { fail Refusal.overdraws }
  log = log.with_time_off(date, portion)
  proof if Forecast.of(log, today) returns after {
    booking_leaves_the_past(old log, log, today)
    time_off.booking_overdraws_as_reckoned(forecast, after, date, portion)
  }
}

// Returns the free workdays from the end of her notice until the loss.
pub fn open_days(forecast: Forecast, loss: Loss) -> List<Date> {
  claim every date: Date { result.has(date) == is_in_time(date, forecast, loss) }

  forecast.today.through(loss.month.last_day())
    .filter(date => is_open(date, forecast.log, forecast.today))
}

pub spec fn is_in_time(date: Date, forecast: Forecast, loss: Loss) -> Bool {
  forecast.log.is_free_workday(date)
    and time.days_between(forecast.today, date) >= forecast.log.preferences.notice
    and forecast.log.start <= date <= loss.month.last_day()
}

// The best offer comes first. Other weekdays are offered only if no Friday will do, as for someone
// who doesn't work on Fridays.
pub fn offers(forecast: Forecast, loss: Loss, now: Time) -> List<Offer> {
  claim every offer in result {
    is_in_time(offer.date, forecast, loss) and is_sound(offer, forecast, loss, now)
  }

  // Every Friday that would help is offered. If there's none, so is every other day that would.
  claim every date: Date {
    if is_in_time(date, forecast, loss)
        and (date.weekday() == 5 or not has_friday(result))
        and can_help(date, forecast, loss, now) {
      is_offered(date, result)
    }
  }

  // So if a free day is left and nothing is offered, it's only that her balance can't pay.
  claim every date: Date {
    if result.is_empty() and loss.amount > 0 and is_in_time(date, forecast, loss) {
      not is_affordable(date, :whole_day, forecast)
    }
  }

  claim if has_friday(result) {
    every offer in result { offer.date.weekday() == 5 }
  }

  claim every i in 1..result.size {
    (better, worse) = (result[i - 1], result[i])
    better.saved > worse.saved or (better.saved == worse.saved and better.date >= worse.date)
  }

  dates = open_days(forecast, loss)
  fridays = dates.filter(date => date.weekday() == friday)
  var found = offers_for(fridays, forecast, loss, now)
  prove every offer in found { offer.date.weekday() == 5 }
  prove found.is_empty() or has_friday(found)
  prove every date in dates {
    if date.weekday() == 5 { fridays.has(date) }
  }

  prove every date in dates {
    if date.weekday() == 5 and can_help(date, forecast, loss, now) { is_offered(date, found) }
  }

  if found.is_empty() { found = offers_for(dates, forecast, loss, now) }

  spec unsorted = found

  // Every Friday that can help is there, and so is every other such day unless a Friday is.
  prove every date in dates {
    if (date.weekday() == 5 or not has_friday(unsorted)) and can_help(date, forecast, loss, now) {
      is_offered(date, unsorted)
    }
  }

  // Of those that save the most, the latest gives her employer the most notice.
  found.sort_by(offer => (-offer.saved, -offer.date.day_number()))

  // Sorting loses no offer.
  prove every offer in unsorted { found.has(offer) }
  prove every date: Date {
    if is_offered(date, unsorted) { is_offered(date, found) }
  }

  prove if has_friday(unsorted) { has_friday(found) }
  found
}

spec fn is_offered(date: Date, among: [Offer]) -> Bool {
  any offer in among { offer.date == date }
}

spec fn has_friday(among: [Offer]) -> Bool {
  any offer in among { offer.date.weekday() == 5 }
}

spec fn can_help(date: Date, forecast: Forecast, loss: Loss, now: Time) -> Bool {
  helps(date, :whole_day, forecast, loss, now) or helps(date, :afternoon, forecast, loss, now)
}

spec fn helps(date: Date, portion: Portion, forecast: Forecast, loss: Loss, now: Time) -> Bool {
  saving(date, portion, forecast, loss, now) > 0 and is_affordable(date, portion, forecast)
}

// An offer is for the afternoon just if the whole day won't do, or would save no more.
spec fn is_sound(offer: Offer, forecast: Forecast, loss: Loss, now: Time) -> Bool {
  Offer { date, portion, cost, saved } = offer
  is_afternoon_enough = helps(date, :afternoon, forecast, loss, now)
    and saving(date, :afternoon, forecast, loss, now)
      == saving(date, :whole_day, forecast, loss, now)
  helps(date, portion, forecast, loss, now)
    and (portion == :afternoon)
      == (is_afternoon_enough or not helps(date, :whole_day, forecast, loss, now))
    and saved == saving(date, portion, forecast, loss, now)
    and cost == time_off.cost(date, portion, forecast.log)
}

fn offers_for(dates: [Date], forecast: Forecast, loss: Loss, now: Time) -> List<Offer> {
  claim every offer in result {
    dates.has(offer.date) and is_sound(offer, forecast, loss, now)
  }

  claim every date in dates {
    if can_help(date, forecast, loss, now) { is_offered(date, result) }
  }

  dates.filter_map(date => offer_for(date, forecast, loss, now))
}

fn offer_for(date: Date, forecast: Forecast, loss: Loss, now: Time) -> Offer? {
  claim (result is not none) == can_help(date, forecast, loss, now)
  claim if result is some(offer) { offer.date == date and is_sound(offer, forecast, loss, now) }

  afternoon = weigh(date, :afternoon, forecast, loss, now)
  if afternoon?.saved == saving(date, :whole_day, forecast, loss, now) { return afternoon }
  weigh(date, :whole_day, forecast, loss, now) else afternoon
}

fn weigh(date: Date, portion: Portion, forecast: Forecast, loss: Loss, now: Time) -> Offer? {
  saved = saving(date, portion, forecast, loss, now)
  if saved <= 0 or not is_affordable(date, portion, forecast) { return none }
  Offer { date, portion, cost: time_off.cost(date, portion, forecast.log), saved }
}
