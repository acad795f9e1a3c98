// Which day to take off, so that surplus is used before it's forfeited.
import time { Date }
import ./ledger { Statement }
import ./logbook { Logbook }

const friday = 5

// A loss is worth a warning this month, or in either of the next two.
const months_of_warning = 3

// `cost` comes off the balance, and `saved` is the part of it that would have been forfeited.
pub data Offer { key date: Date, is_half_day: Bool, cost: Int, saved: Int }

pub fn book(edit log: Logbook, date: Date, is_half_day: Bool) {
  log.book(date, if is_half_day { :work } else { :time_off }, :time_off)
}

// `statement` is the next one that forfeits anything. The best of the offers comes first.
pub data Risk { statement: Statement, offers: List<Offer> }

// `forecast` has the statements from this month on. Other weekdays are offered only if no Friday
// will do, as for someone who doesn't work on Fridays.
pub fn next_risk(log: Logbook, forecast: [Statement], today: Date) -> Risk? {
  claim if result is some(risk) {
    every offer in risk.offers { is_sound(offer, log, forecast, today) }
  }

  soon = forecast[..min(months_of_warning, forecast.size)]
  statement = try soon.first_where(each => each.forfeited > 0)
  dates = max(today, log.start).through(statement.month.last_day())
  var offers = offers_for(dates.filter(date => date.weekday() == friday), log, forecast, today)
  if offers.is_empty() { offers = offers_for(dates, log, forecast, today) }

  // Of those that save the most, the latest gives her employer the most notice.
  offers.sort_by(offer => (-offer.saved, -offer.date.day_number()))
  Risk { statement, offers }
}

// An offer is for a workday that's still free. Booking it really does save what it says, and never
// puts her in deficit, or deeper in one, on any day of the forecast.
spec fn is_sound(offer: Offer, log: Logbook, forecast: [Statement], today: Date) -> Bool {
  after = forecast_with(offer.date, offer.is_half_day, log, forecast, today)
  log.is_free_workday(offer.date)
    and offer.saved > 0
    and offer.saved == forecast.sum(each => each.forfeited) - after.sum(each => each.forfeited)
    and is_affordable(balances(forecast), balances(after))
}

fn offers_for(dates: [Date], log: Logbook, forecast: [Statement], today: Date) -> List<Offer> {
  claim every offer in result { is_sound(offer, log, forecast, today) }

  dates.filter_map(
    date => offer_for(date, false, log, forecast, today)
      else offer_for(date, true, log, forecast, today)
  )
}

fn offer_for(
  date: Date,
  is_half_day: Bool,
  log: Logbook,
  forecast: [Statement],
  today: Date,
) -> Offer? {
  claim if result is some(offer) { is_sound(offer, log, forecast, today) }

  if not log.is_free_workday(date) { return none }
  after = forecast_with(date, is_half_day, log, forecast, today)
  saved = forecast.sum(each => each.forfeited) - after.sum(each => each.forfeited)
  if saved <= 0 or not is_affordable(balances(forecast), balances(after)) { return none }
  cost = forecast.sum(each => each.credited) - after.sum(each => each.credited)
  Offer { date, is_half_day, cost, saved }
}

// Books the time off in a copy of the log, and works the same months out again.
fn forecast_with(
  date: Date,
  is_half_day: Bool,
  log: Logbook,
  forecast: [Statement],
  today: Date,
) -> List<Statement> {
  first = forecast.first() else return []
  var trial = copy log
  book(edit trial, date, is_half_day)
  ledger.carry(trial, forecast.map(each => each.month), first.opening, today)
}

fn balances(forecast: [Statement]) -> List<Int> {
  forecast.flat_map(each => each.readings()).map(reading => reading.balance)
}

fn is_affordable(before: [Int], after: [Int]) -> Bool {
  claim if result {
    before.size == after.size and every i, balance in after { balance >= 0 or balance >= before[i] }
  }

  before.size == after.size and every i, balance in after { balance >= min(0, before[i]) }
}
