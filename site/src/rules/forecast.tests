import ./entry { Entry }
import ./fixtures { april, at, full_time_from, long_week, march, part_time, running, stopping_at }

fn lost(log: Logbook, today: Date, time: Int = 900) -> Int? {
  Forecast.of(log, today).next_loss(at(time))?.amount
}

fn at_the_limit(start: Date) -> Logbook {
  var log = full_time_from(start, opening: 600)
  log.preferences.extra = 30
  log
}

test "the measured extra is used unless she has typed one, even of 0h" {
  var log = long_week()
  expect lost(log, march(8)) == 325
  log.preferences.extra = 0
  expect lost(log, march(8)) is none
}

test "only ordinary days with no stop gain the extra" {
  var log = at_the_limit(march(25))
  expect lost(log, march(25)) == 150
  log.write(march(26), Entry { morning: :leave })
  log.write(march(29), stopping_at(1630))
  log.set_shift(march(30), running([0]))
  expect lost(log, march(25), time: 2300) == 90
}

test "the extra ends with the first month, and what it gained is carried on" {
  var log = at_the_limit(march(29))
  log.opening = 480
  log.change_contract(april(1), part_time)
  expect Forecast.of(log, march(29)).next_loss(at(900))
    == Loss { month: april(1).year_month(), amount: 270 }
}

test "a log that hasn't begun gains the extra in its own first month" {
  var log = at_the_limit(april(28))
  log.set_shift(march(1), running([0]))
  expect lost(log, march(1), time: 2300) == 90
}

test "today is credited what stopping now would earn, if that's more" {
  (today, entry, time, expected) = each(
    (march(31), Entry { shift: running([800, 1200, 1230]) }, 1700, 30),
    (march(31), Entry { shift: running([800, 1200, 1230]) }, 1701, 31),
    (march(31), Entry { shift: running([800, 1720]) }, 1900, 35),  // She's on her first break.
    (march(31), Entry { afternoon: :leave, shift: running([800]) }, 1210, 10),
    (march(28), Entry { shift: running([800]) }, 810, 100),  // That's a Sunday.
  )
  var log = at_the_limit(today)
  log.write(today, entry)
  expect lost(log, today, time: time) == expected
}
