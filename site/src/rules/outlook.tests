import ./day { Day }
import ./entry { Entry, Kind }
import ./fixtures { at, full_time_from, march, running }

fn this_month(log: Logbook, now: Time) -> Statement {
  ledger.carry(log, [march(1).year_month()], log.opening, march(1), now)[0]
}

fn outlook_of(log: Logbook, now: Time) -> Outlook {
  Outlook.of(log, this_month(log, now), march(1), now)
}

test "a time isn't said to clear the balance if it would overshoot" {
  // Leaving now earns 7h 30m, and coming back for a minute earns 7h 41m.
  var log = full_time_from(march(1), opening: 25)
  log.set_shift(march(1), running([800, 1600]))
  expect outlook_of(log, at(1610)).balanced is none
  log.opening = 19
  expect outlook_of(log, at(1610)).balanced == at(1611)
  log.opening = 625
  expect outlook_of(log, at(1610)).nothing_lost is none
}

test "a day that begins too late has no time to go home" {
  outlook = outlook_of(full_time_from(march(1)), at(1530))
  expect outlook.home is none and outlook.short_again is none and outlook.break_due == 0
  expect outlook_of(full_time_from(march(1)), at(1529)).home == at(2359)
}

// Returns the log once she has gone home at `stop`, and struck out any later times.
fn gone_home(take log: Logbook, stamps: [Time], stop: Time) -> Logbook {
  var kept = stamps.filter(stamp => stamp <= stop)
  if kept.size % 2 == 1 { kept.push(stop) }
  log.set_shift(march(1), Shift { stamps: kept, is_over: true })
  log
}

type Stretch = Int where 0 <= it <= 600
type Opening = Int where -300 <= it <= 900

test "going home at each of the times does to the statement what the page says" (
  opening: Opening,
  afternoon: Kind,
  is_phased: Bool,
  before_lunch: Stretch,
  lunch: u8,
  elapsed: Stretch,
) {
  stamps: List<Time> = [at(700), at(700) + before_lunch, at(700) + before_lunch + lunch]
  now = at(700) + elapsed
  var log = full_time_from(march(1), opening: opening)
  log.first_contract.breaks.is_phased = is_phased
  log.write(march(1), Entry { afternoon, shift: Shift { stamps, is_over: false } })
  outlook = outlook_of(log, now)

  home = outlook.home else panic("an early start leaves time for any of these days")
  planned = if afternoon == :time_off { -240 } else { 0 }
  expect Day.of(gone_home(log, stamps, home), march(1), march(1), home).change() >= planned
  if home > now {
    expect Day.of(gone_home(log, stamps, home - 1), march(1), march(1), home).change() < planned
  }

  if outlook.balanced is some(stop) {
    expect this_month(gone_home(log, stamps, stop), stop).balance_so_far() == 0
  }

  if outlook.nothing_lost is some(stop) {
    month = this_month(gone_home(log, stamps, stop), stop)
    expect (month.forfeited, month.closing) == (0, 600)
  }
}

test "a planned stop changes none of the advice" (
  opening: Opening,
  afternoon: Kind,
  before_lunch: Stretch,
  lunch: u8,
  after_lunch: Stretch,
  ahead: Stretch,
) {
  stamps: List<Time> = [at(700), at(700) + before_lunch, at(700) + before_lunch + lunch]
  stop = stamps[2] + after_lunch
  now = (stop - 1 - ahead).clamp(0, at(2359))
  var log = full_time_from(march(1), opening: opening)
  log.write(march(1), Entry { afternoon, shift: Shift { stamps, is_over: false } })
  expect outlook_of(gone_home(log, stamps, stop), now) == outlook_of(log, now)
}

test "the time that forfeits nothing doesn't move with a planned stop" {
  log = gone_home(full_time_from(march(1), opening: 640), [at(800)], at(each(1200, 1730, 2530)))
  expect outlook_of(log, at(900)).nothing_lost == at(1550)
}
