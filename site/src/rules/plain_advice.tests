// The advice worked out the slow way from the rules in README.md, by walking through the calendar
// again for every day that might be taken off. It shares no arithmetic with the code.
import random
import time { Date }
import ./contract { Contract }
import ./entry { Entry, Kind, Portion }
import ./fixtures { february, full_time, part_time }
import ./forecast { Forecast }
import ./logbook { Logbook, Preferences }
import ./offer { Offer, offers }
import ./plan { Plan }
import ./shift { Shift }

fn later(date: Date, days: Int) -> Date { date.plus_days(days) else panic("that's a date") }

// Every day with times here starts at 08:00, and has lunch from 12:00 to 12:30.
fn earned_by(stop: Int) -> Int {
  worked = max(0, min(stop, 720) - 480) + max(0, stop - 750)
  if worked > 540 { worked - 15 } else { worked }
}

fn stop_of(entry: Entry) -> Int? { Int(try entry.shift?.stamps.get(3)) }

fn is_ordinary(entry: Entry, owed: Int) -> Bool {
  owed > 0 and (entry.morning, entry.afternoon) == (:work, :work)
}

data Situation { log: Logbook, today: Date, now: Int }

fn Situation.at_most(self, credit: Int, date: Date) -> Int {
  if @log.contract_on(date).daily_maximum is some(most) and credit > most { most } else { credit }
}

fn Situation.extra(self) -> Int {
  if @log.preferences.extra is some(typed) { return typed }
  var gains = List<Int>(), date = later(@today, -1)
  while date >= @log.start and gains.size < 20 {
    (entry, owed) = (@log.entry_on(date), @log.owed_on(date))
    if is_ordinary(entry, owed) and stop_of(entry) is some(stop) {
      gains.push(@at_most(earned_by(stop), date) - owed)
    }

    date = later(date, -1)
  }

  if gains.size < 5 { 0 } else { max(0, gains.sum().floor_div(gains.size)) }
}

// With no `extra`, this is the plain forecast.
fn Situation.change_on(self, date: Date, extra: Int?) -> Int {
  (entry, owed) = (@log.entry_on(date), Int(@log.owed_on(date)))
  halves = [(entry.morning, owed - owed / 2), (entry.afternoon, owed / 2)]
  due = halves.sum(((kind, hours)) => if kind == :work { hours } else { 0 })
  off = halves.sum(((kind, hours)) => if kind == :time_off { hours } else { 0 })
  var work = due
  if stop_of(entry) is some(stop) {
    work = earned_by(stop)
  } else if date < @today {
    work = if entry.shift is none { 0 } else { 240 }
  } else if extra is some(usual) {
    if is_ordinary(entry, owed) { work += usual }
    if date == @today and entry.shift is not none { work = max(work, earned_by(@now)) }
  }

  paid = owed - due - off
  max(paid, @at_most(work + paid, date)) - owed
}

data Walk { balances: List<Int> = [], losses: List<(Date, Int)> = [] }

// A low maximum sinks the balance all year, but only three months matter at her pace.
fn Situation.walk(self, extra: Int?) -> Walk {
  first_month = max(@today, @log.start).year_month()
  var walk = Walk {}, balance = Int(@log.opening)
  last_month =
    first_month.plus_months(if extra is none { 12 } else { 2 }) else panic("that's a month")
  for date in @log.start.through(last_month.last_day()) {
    balance += @change_on(date, if date.year_month() == first_month { extra } else { none })
    if date.year_month() >= first_month { walk.balances.push(balance) }
    if later(date, 1).day == 1 {
      lost = max(0, balance - (@log.contract_on(date).carryover_limit else balance))
      balance -= lost
      if date.year_month() >= first_month { walk.losses.push((date, lost)) }
    }
  }

  walk
}

fn Situation.loss(self, nth_month: Int) -> Int { @walk(@extra()).losses[nth_month].1 }

fn Situation.taking(take self, date: Date, portion: Portion) -> Situation {
  @log.write(date, Entry {
    morning: if portion == :afternoon { :work } else { :time_off },
    afternoon: :time_off,
  })

  self
}

fn Situation.offers(self, nth_month: Int) -> List<Offer> {
  (last_day, loss) = @walk(@extra()).losses[nth_month]
  before = @walk(none).balances
  var found = List<Offer>()
  for date in max(later(@today, @log.preferences.notice), @log.start).through(last_day) {
    if @log.owed_on(date) == 0 or @log.entries.has(date) { continue }
    var best: Offer? = none
    for portion in [Portion.afternoon, :whole_day] {
      trial = @taking(date, portion)
      saved = loss - trial.loss(nth_month)
      if saved > (best?.saved else 0)
          and every i, balance in trial.walk(none).balances { balance >= min(0, before[i]) } {
        cost = @change_on(date, none) - trial.change_on(date, none)
        best = Offer { date, portion, cost, saved }
      }
    }

    if best is some(offer) { found.push(offer) }
  }

  fridays = found.filter(offer => offer.date.weekday() == 5)
  (if fridays.is_empty() { found } else { fridays }).reversed().sorted_by(offer => -offer.saved)
}

fn times(stop: Int?) -> Shift {
  if stop is some(minute) {
    Shift { stamps: [480, 720, 750, minute], is_over: true }
  } else {
    Shift { stamps: [480, 720, 750], is_over: false }
  }
}

// Past workdays are filled in, since missing ones would leave no surplus to advise on.
fn invent(seed: Int, has_maximum: Bool) -> Situation {
  var dice = random.new(seed)
  (start, today) = (later(february(1), dice.below(45)), later(february(20), dice.below(60)))
  var log = Logbook {
    start,
    opening: dice.below(1800) - 200,
    first_contract: Contract { ..full_time, hours: [480, 480, 480, 480, 461, 0, 0] },
    preferences: Preferences {
      extra: if dice.below(2) == 0 { none } else { dice.below(60) },
      notice: [0, 1, dice.below(22)][dice.below(3)],
    },
  }

  limit = if dice.below(5) == 0 { none } else { some(dice.below(900)) }
  log.change_contract(later(today, dice.below(70)), Contract {
    ..part_time,
    carryover_limit: limit,
  })

  for date in start.through(later(today, -1)) {
    if date.weekday() <= 5 { log.set_shift(date, times(950 + dice.below(130))) }
  }

  for _ in 0..dice.below(8) {
    date = later(today, [0, dice.below(100) - 20, dice.below(20)][dice.below(3)])
    log.mark(date, Kind.all.get(dice.below(9)) else :work, Kind.all.get(dice.below(9)) else :work)
    log.set_shift(date, [none, some(times(none)), times(750 + dice.below(500))][dice.below(3)])
  }

  // Some are a little over the day's hours, and some are under them or even under half of them.
  if has_maximum {
    log.first_contract.daily_maximum = 450 + dice.below(120)
    for _, edit contract in log.contract_changes { contract.daily_maximum = 120 + dice.below(400) }
  }

  Situation { log, today, now: dice.below(1440) }
}

test "the warning, the offers and the plan agree with the slow way" (seed: Int) {
  var plain = invent(seed, each(false, true))
  Situation { log, today, now } = copy plain
  forecast = Forecast.of(log, today)
  expect forecast.extra == plain.extra()
  losses = plain.walk(plain.extra()).losses
  nth_month = losses[..3].find_where(((_, lost)) => lost > 0) else {
    expect Plan.of(forecast, now) is none
    return
  }

  plan = Plan.of(forecast, now) else panic("hours are at risk")
  expect (plan.loss.month.last_day(), plan.loss.amount) == losses[nth_month]
  expect offers(forecast, plan.loss, now) == plain.offers(nth_month)

  var taken = List<Offer>()
  while plain.loss(nth_month) > 0 {
    best = plain.offers(nth_month).first() else break
    plain = plain.taking(best.date, best.portion)
    taken.push(best)
  }

  expect plan.days == taken.sorted_by(offer => offer.date)
  expect plan.still_lost() == plain.loss(nth_month)
  var booked = copy log
  plan.book(edit booked, today, now)
  expect booked == plain.log
}
