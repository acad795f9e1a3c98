// A made-up logbook to try the page with. Its owner worked full time for four months, and has just
// moved to part time, with a lower limit that puts some of her surplus at risk.
import random
import time { Date }
import ./rules/contract { Contract, typical }
import ./rules/entry { Kind }
import ./rules/logbook { Logbook }
import ./rules/minutes { Time, per_hour }
import ./rules/shift { Shift }

const full_time = Contract { ..typical, carryover_limit: 14 * per_hour }
const part_time = Contract { ..typical, hours: [390, 390, 390, 390, 360, 0, 0] }

table halves_on(nth_workday: Int) -> (Kind, Kind) {
  9        => (:holiday, :holiday)
  19       => (:work, :time_off)
  26..=30  => (:leave, :leave)
  52 or 53 => (:sick, :sick)
  67       => (:work, :time_off)
  78 or 90 => (:work, :leave)
  96       => (:holiday, :holiday)
  else     => (:work, :work)
}

pub fn logbook_as_of(today: Date, now: Time) -> Logbook {
  this_month = today.with_day(1)
  start = this_month.plus_months(-4) else panic("the clock is nowhere near the year 0")
  var log = Logbook { start, opening: 135, first_contract: full_time }
  log.change_contract(this_month, part_time)

  var dice = random.new(7)
  workdays = start.through(today).filter(date => date.weekday() <= 5)
  for i, date in workdays {
    (morning, afternoon) = if date == today { (Kind.work, Kind.work) } else { halves_on(i) }
    log.mark(date, morning, afternoon)
    most_extra = if date < this_month { 80 } else { 55 }
    work = log.entry_on(date).shares(log.owed_on(date)).work + dice.below(most_extra) - 20
    stamps = invent_stamps(max(0, work), edit dice)
    log.set_shift(date, shift_until(stamps, if date == today { now } else { minutes.per_day }))
  }

  log
}

fn invent_stamps(work: Int, edit dice: random.Rng) -> List<Time> {
  start = 7 * per_hour + 45 + dice.below(50)
  if work < 5 * per_hour { return [start, start + work] }
  (lunch, pause) = (12 * per_hour + dice.below(30), 25 + dice.below(30))
  [start, lunch, lunch + pause, start + work + pause]
}

fn shift_until(stamps: [Time], now: Time) -> Shift? {
  passed = stamps.filter(stamp => stamp <= now)
  if passed.is_empty() { return none }
  Shift { stamps: passed, is_over: passed.size == stamps.size }
}
