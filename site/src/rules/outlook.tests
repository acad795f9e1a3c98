import ./contract { DailyMaximum }
import ./day { Day }
import ./entry { Entry, Kind }
import ./fixtures { at, capped_from, full_time_from, march, running }

fn this_month(log: Logbook, now: Time) -> Statement {
  ledger.carry(log, [march(1).year_month()], log.opening, march(1), now)[0]
}

fn outlook_of(log: Logbook, now: Time) -> Outlook {
  Outlook.of(log, this_month(log, now), march(1), now)
}

test "a time isn't said to clear the balance if it would overshoot" {
  // Leaving now earns 7h 30m, and coming back for a minute earns 7h 41m.
  var log = full_time_from(march(1), opening: 25)
  log.set_shift(march(1), running([800, 1600]))
  expect outlook_of(log, at(1610)).balanced is none
  log.opening = 19
  expect outlook_of(log, at(1610)).balanced == at(1611)
  log.opening = 625
  expect outlook_of(log, at(1610)).nothing_lost is none
}

test "a day that begins too late has no time to go home" {
  outlook = outlook_of(full_time_from(march(1)), at(1530))
  expect outlook.home is none and outlook.short_again is none and outlook.break_due == 0
  expect outlook_of(full_time_from(march(1)), at(1529)).home == at(2359)
}

// Returns the log once she has gone home at `stop`, and struck out any later times.
fn gone_home(take log: Logbook, stamps: [Time], stop: Time) -> Logbook {
  var kept = stamps.filter(stamp => stamp <= stop)
  if kept.size % 2 == 1 { kept.push(stop) }
  log.set_shift(march(1), Shift { stamps: kept, is_over: true })
  log
}

type Stretch = Int where 0 <= it <= 600
type Opening = Int where -300 <= it <= 900

test "going home at each of the times does to the statement what the page says" (
  opening: Opening,
  afternoon: Kind,
  is_phased: Bool,
  before_lunch: Stretch,
  lunch: u8,
  elapsed: Stretch,
) {
  stamps: List<Time> = [at(700), at(700) + before_lunch, at(700) + before_lunch + lunch]
  now = at(700) + elapsed
  var log = full_time_from(march(1), opening: opening)
  log.first_contract.breaks.is_phased = is_phased
  log.write(march(1), Entry { afternoon, shift: Shift { stamps, is_over: false } })
  outlook = outlook_of(log, now)

  home = outlook.home else panic("an early start leaves time for any of these days")
  planned = if afternoon == :time_off { -240 } else { 0 }
  expect Day.of(gone_home(log, stamps, home), march(1), march(1), home).change() >= planned
  if home > now {
    expect Day.of(gone_home(log, stamps, home - 1), march(1), march(1), home).change() < planned
  }

  if outlook.balanced is some(stop) {
    expect this_month(gone_home(log, stamps, stop), stop).balance_so_far() == 0
  }

  if outlook.nothing_lost is some(stop) {
    month = this_month(gone_home(log, stamps, stop), stop)
    expect (month.forfeited, month.closing) == (0, 600)
  }
}

test "a planned stop changes none of the advice" (
  opening: Opening,
  afternoon: Kind,
  before_lunch: Stretch,
  lunch: u8,
  after_lunch: Stretch,
  ahead: Stretch,
) {
  stamps: List<Time> = [at(700), at(700) + before_lunch, at(700) + before_lunch + lunch]
  stop = stamps[2] + after_lunch
  now = (stop - 1 - ahead).clamp(0, at(2359))
  var log = full_time_from(march(1), opening: opening)
  log.write(march(1), Entry { afternoon, shift: Shift { stamps, is_over: false } })
  expect outlook_of(gone_home(log, stamps, stop), now) == outlook_of(log, now)
}

test "the time that forfeits nothing doesn't move with a planned stop" {
  log = gone_home(full_time_from(march(1), opening: 640), [at(800)], at(each(1200, 1730, 2530)))
  expect outlook_of(log, at(900)).nothing_lost == at(1550)
}

test "paid leave takes up part of the maximum" {
  var log = capped_from(march(1), opening: -120)
  log.write(march(1), Entry { morning: :sick, shift: running([1200, 1500, 1530]) })
  expect outlook_of(log, at(1300)).balanced == at(1830)
  expect [1830, 1831].map(time => outlook_of(log, at(time)).over_maximum) == [0, 1]
  log.opening = -121
  expect outlook_of(log, at(1300)).balanced is none
}

test "a time that jumps past the maximum is exact, if the maximum is its aim" {
  // Leaving now earns 9h 45m, and coming back for a minute earns 10h 31m.
  var log = capped_from(march(1), opening: -120)
  log.set_shift(march(1), running([700, 1730]))
  expect outlook_of(log, at(1815)).balanced == at(1816)
}

test "under a maximum, a time is given just if stopping at some minute would meet its aim" (
  opening: Opening,
  afternoon: Kind,
  above_an_hour: Stretch,
) {
  maximum: DailyMaximum = 60 + above_an_hour
  stamps: List<Time> = [at(700), at(1200), at(1245)]
  var log = capped_from(march(31), opening: opening, maximum: maximum)
  log.write(march(31), Entry { afternoon, shift: Shift { stamps, is_over: false } })
  before = ledger.statements(log, march(31), at(700))[0]
  outlook = Outlook.of(log, before, march(31), at(700))

  // This is the first minute at which today would change the balance by each amount.
  var first_stop = Map<Int, Time>()
  for stop in at(700)..minutes.per_day {
    var kept = stamps.filter(stamp => stamp < stop) + [stop]
    if kept.size % 2 == 1 { kept.push(stop) }
    log.set_shift(march(31), Shift { stamps: kept, is_over: true })
    _ = first_stop.get_or_insert(Day.of(log, march(31), march(31), stop).change(), stop)
  }

  home = first_stop.get(if afternoon == :time_off { -240 } else { 0 })
  expect outlook.home == home
  for (given, aim) in [
    (outlook.balanced, first_stop.get(-opening)),
    (outlook.nothing_lost, if before.forfeited > 0 { first_stop.get(600 - opening) } else { none }),
  ] {
    expect given == if aim == home or aim == at(700) { none } else { aim }
  }
}
