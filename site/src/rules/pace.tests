import ./entry { Entry }
import ./fixtures {
  capped_from, february, finished, full_time_from, long_day, long_week, march, running, stopping_at,
  worked,
}

test "the usual extra is an average that's rounded down, and needs five days before today" {
  expect measured_extra(long_week(), march(8)) == 27
  expect measured_extra(long_week(), march(5)) == 0
}

test "only the latest twenty days are measured, and a negative average is no extra" {
  (today, stop, extra) = each((march(1), 1640, 12), (march(2), 1640, 10), (march(1), 1600, 0))
  var log = full_time_from(february(1))
  log.write(february(1), stopping_at(1730))
  for date in february(2).through(today) {
    if date < today and date.weekday() <= 5 { log.write(date, stopping_at(stop)) }
  }

  expect measured_extra(log, today) == extra
}

test "a day isn't measured unless it's ordinary, has a stop and is in the log" {
  (date, entry) = each(
    (march(6), stopping_at(1900)),
    (march(8), Entry { afternoon: :sick, shift: finished([800, 1400]) }),
    (march(8), Entry { morning: :time_off, shift: finished([1300, 1400]) }),
    (march(8), Entry { shift: running([800, 1200]) }),
    (february(26), stopping_at(1900)),
    (march(10), stopping_at(1900)),
  )
  var log = long_week()
  log.write(date, entry)
  expect measured_extra(log, march(9)) == 27
}

test "a missing break is deducted before a day is measured" {
  var log = full_time_from(march(1))
  for day in 1..=5 { log.write(march(day), worked([800, 1730])) }
  expect measured_extra(log, march(8)) == 45
}

test "a day is measured by what it's credited" {
  var log = capped_from(march(1))
  for day in 1..=5 { log.write(march(day), long_day()) }
  expect measured_extra(log, march(8)) == 120
}
