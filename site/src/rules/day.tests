import ./fixtures { at, capped_from, finished, full_time_from, long_day, march, running, worked }

// Returns the status and the change of a day in March, as of Wednesday the 10th at 15:00.
fn outcome(day_of_month: Int, entry: Entry) -> (Status, Int) {
  var log = full_time_from(march(1))
  log.write(march(day_of_month), entry)
  day = Day.of(log, march(day_of_month), march(10), at(1500))
  (day.status, day.change())
}

test "a worked day changes the balance by what it's over or under" {
  expect outcome(2, worked([800, 1200, 1230, 1700])) == (:settled, 30)
  expect outcome(2, worked([800, 1200, 1220, 1600])) == (:settled, -30)
  expect outcome(6, worked([1000, 1200])) == (:settled, 120)
}

test "half a day of leave covers half of the hours" {
  expect outcome(2, Entry { afternoon: :leave, shift: finished([800, 1215]) }) == (:settled, 15)
  expect outcome(2, Entry { afternoon: :time_off, shift: finished([800, 1215]) })
    == (:settled, -225)
  expect outcome(2, Entry { morning: :leave, afternoon: :holiday }) == (:settled, 0)
  expect outcome(2, Entry { morning: :sick }) == (:missing, -240)
}

test "a past workday counts for just the times that it has" {
  expect outcome(2, Entry {}) == (:missing, -480)
  expect outcome(2, Entry { shift: running([800, 1200, 1230]) }) == (:unfinished, -240)
  expect outcome(6, Entry {}) == (:settled, 0)
}

test "today and later days are expected to come out even, unless they say otherwise" {
  expect outcome(10, Entry { shift: running([800, 1200, 1230]) }) == (:ongoing, 0)
  expect outcome(10, worked([800, 1200])) == (:settled, -240)
  expect outcome(11, Entry {}) == (:ahead, 0)
  expect outcome(11, worked([800, 1400])) == (:ahead, -120)
  expect outcome(12, Entry { afternoon: :time_off }) == (:ahead, -240)
}

test "only today's stop waits for its minute" {
  expect outcome(10, worked([900, 1500])) == (:settled, -120)
  expect outcome(10, worked([901, 1501])) == (:ongoing, -120)
  expect outcome(9, worked([1930, 2530])) == (:settled, -120)
}

test "what's over the maximum is cut, after a missing break is deducted" {
  (entry, minutes_worked, deducted, cut) = each(
    (long_day(), 675, 0, 75),
    (worked([700, 1200, 1245, 1745]), 600, 0, 0),
    (worked([700, 1200, 1245, 1746]), 601, 0, 1),
    (worked([700, 1200, 1230, 1750]), 620, 15, 5),
    (Entry { morning: :sick, shift: finished([1200, 1500, 1530, 1930]) }, 420, 0, 60),
    (Entry { shift: running([700, 1200, 1245, 1900]) }, 675, 0, 75),
  )
  var log = capped_from(march(1))
  log.write(march(1), entry)
  day = Day.of(log, march(1), march(2), at(900))
  expect (day.tally.worked, day.tally.deducted, day.cut) == (minutes_worked, deducted, cut)
  expect day.credited() == 600 and day.change() == 120
}

test "a maximum below the day's hours cuts work, done or expected, but never paid leave" {
  (entry, credited, cut) = each(
    (Entry {}, 180, 300),
    (worked([800, 1200]), 180, 60),
    (Entry { afternoon: :time_off }, 180, 60),
    (Entry.whole_day(:leave), 480, 0),
    (Entry { morning: :sick, shift: finished([1300, 1400]) }, 240, 60),
  )
  var log = capped_from(march(1), maximum: 180)
  log.write(march(2), entry)
  day = Day.of(log, march(2), march(1), at(900))
  expect (day.credited(), day.cut) == (credited, cut)
}
