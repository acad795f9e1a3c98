import ./contract { Contract }
import ./entry { Entry }
import ./fixtures { april, at, capped_from, full_time, full_time_from, march, part_time, running }
import ./ledger

fn offered(log: Logbook, today: Date) -> List<Offer> {
  forecast = Forecast.of(log, today)
  offers(forecast, forecast.next_loss(at(1500)) else return [], at(1500))
}

fn dates(log: Logbook, today: Date) -> List<Date> { offered(log, today).map(offer => offer.date) }

test "nothing is at risk at the limit itself" {
  log = full_time_from(march(1), opening: 600)
  expect Forecast.of(log, march(1)).next_loss(at(1500)) is none
}

test "the free Fridays before the loss are offered, the latest first" {
  var log = full_time_from(march(5), opening: 700)
  log.write(march(5), Entry { shift: running([800]) })
  log.write(march(26), Entry.whole_day(:holiday))
  expect dates(log, march(5)) == [march(19), march(12)]
  expect offered(log, march(5))[0]
    == Offer { date: march(19), portion: :afternoon, cost: 240, saved: 100 }
}

test "an afternoon is offered when a whole day would overdraw a later day off" {
  var log = full_time_from(march(1), opening: 780)
  log.write(april(6), Entry.whole_day(:time_off))
  expect offered(log, march(1))[0]
    == Offer { date: march(26), portion: :afternoon, cost: 240, saved: 180 }
}

test "nothing is offered when even an afternoon would leave a deficit" {
  var log = full_time_from(march(1), opening: 239)
  log.first_contract = Contract { ..full_time, carryover_limit: 0 }
  expect offered(log, march(1)).is_empty()
  log.opening = 240
  expect offered(log, march(1)).size == 4
}

test "someone who has Fridays off is offered another day" {
  var log = full_time_from(march(25), opening: 400)
  log.first_contract = part_time
  expect dates(log, march(25)) == [march(31), march(30), march(29)]
  log.preferences.notice = 0
  expect dates(log, march(25)) == [march(31), march(30), march(29), march(25)]
}

test "a lower limit under a coming contract is seen in time" {
  var log = full_time_from(march(22), opening: 550)
  log.change_contract(april(1), part_time)
  expect offered(log, march(22))
    == [Offer { date: march(26), portion: :whole_day, cost: 480, saved: 250 }]
}

test "an offer is never in the past or after the loss" (days_on: u8, extra: u8) {
  today = march(1).plus_days(days_on) else panic("that's a date")
  var log = full_time_from(today.with_day(1), opening: 20_000 + Int(extra))
  for date in dates(log, today) { expect today <= date <= today.year_month().last_day() }
}

test "a long Friday that saves more comes before next month's short ones" {
  var log = full_time_from(march(22), opening: 550)
  short_days = Contract {
    ..full_time,
    hours: [360, 360, 360, 360, 360, 0, 0],
    carryover_limit: 120,
  }

  log.change_contract(april(1), short_days)
  expect dates(log, march(22)) == [march(26), april(30), april(23), april(16), april(9), april(2)]
}

type Opening = Int where 0 <= it <= 2000
type Offset = Int where 0 <= it <= 100

fn nth_day(offset: Offset) -> Date { march(1).plus_days(offset) else panic("that's a date") }

test "booking an offer does to the real statements what it said" (
  opening: Opening,
  days_on: Offset,
  part_time_offset: Offset,
  planned_offset: Offset,
) {
  today = nth_day(days_on)
  var log = full_time_from(march(1), opening: opening)
  log.first_contract.hours[4] = 461
  log.change_contract(nth_day(part_time_offset), part_time)
  for offset in 0..days_on { log.write(nth_day(offset), Entry.whole_day(:leave)) }
  log.write(nth_day(planned_offset), Entry { morning: :leave, afternoon: :time_off })
  before = ledger.statements(log, today, at(1500))
  loss = Forecast.of(log, today).next_loss(at(1500)) else return

  for offer in offered(log, today) {
    var changed = copy log
    book(edit changed, offer.date, offer.portion, today)
    after = ledger.statements(changed, today, at(1500))
    expect before.sum(each => each.credited) - after.sum(each => each.credited) == offer.cost

    // It lessens the very loss that she was warned of. With no extra, it saves no more than it
    // costs.
    warned = after.first_where(each => each.month == loss.month)
    expect warned?.forfeited == max(0, loss.amount - offer.cost)
    expect warned?.forfeited == loss.amount - offer.saved
    expect offer.saved <= offer.cost
  }
}

test "a loss is pointed out two months ahead, but not three" {
  (month, is_warned) = each((5, true), (6, false))
  var log = full_time_from(march(1), opening: 550)
  log.change_contract(Date { year: 2027, month, day: 1 }, part_time)
  expect (Forecast.of(log, march(1)).next_loss(at(1500)) is not none) == is_warned
}

test "nothing is offered before the log begins" {
  expect dates(full_time_from(march(15), opening: 700), march(1)) == [march(26), march(19)]
}

test "an offer uses no hours that a low maximum would have cut anyway" {
  (maximum, opening, portion, cost, saved) = each(
    (360, 900, Portion.afternoon, 120, 60),
    (360, 1200, Portion.whole_day, 360, 360),
    (240, 1140, Portion.whole_day, 240, 60),  // An afternoon would save nothing.
  )
  var log = capped_from(march(30), opening: opening, maximum: maximum)

  // Until that maximum is lifted, the forecast sinks into a deficit that time off would deepen.
  if cost > saved { expect offered(log, march(30)).is_empty() }
  log.change_contract(april(1), full_time)
  expect offered(log, march(30)) == [Offer { date: march(31), portion, cost, saved }]
}
