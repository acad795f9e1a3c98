import ./fixtures { at, finished, full_time_from, march, running, worked }

// Returns the status and the change of a day in March, as of Wednesday the 10th at 15:00.
fn outcome(day_of_month: Int, entry: Entry) -> (Status, Int) {
  var log = full_time_from(march(1))
  log.write(march(day_of_month), entry)
  day = Day.of(log, march(day_of_month), march(10), at(1500))
  (day.status, day.change())
}

test "a worked day changes the balance by what it's over or under" {
  expect outcome(2, worked([800, 1200, 1230, 1700])) == (:settled, 30)
  expect outcome(2, worked([800, 1200, 1220, 1600])) == (:settled, -30)
  expect outcome(6, worked([1000, 1200])) == (:settled, 120)
}

test "half a day of leave covers half of the hours" {
  expect outcome(2, Entry { afternoon: :leave, shift: finished([800, 1215]) }) == (:settled, 15)
  expect outcome(2, Entry { afternoon: :time_off, shift: finished([800, 1215]) })
    == (:settled, -225)
  expect outcome(2, Entry { morning: :leave, afternoon: :holiday }) == (:settled, 0)
  expect outcome(2, Entry { morning: :sick }) == (:missing, -240)
}

test "a past workday counts for just the times that it has" {
  expect outcome(2, Entry {}) == (:missing, -480)
  expect outcome(2, Entry { shift: running([800, 1200, 1230]) }) == (:unfinished, -240)
  expect outcome(6, Entry {}) == (:settled, 0)
}

test "today and later days are expected to come out even, unless they say otherwise" {
  expect outcome(10, Entry { shift: running([800, 1200, 1230]) }) == (:ongoing, 0)
  expect outcome(10, worked([800, 1200])) == (:settled, -240)
  expect outcome(11, Entry {}) == (:ahead, 0)
  expect outcome(11, worked([800, 1400])) == (:ahead, -120)
  expect outcome(12, Entry { afternoon: :time_off }) == (:ahead, -240)
}

test "only today's stop waits for its minute" {
  expect outcome(10, worked([900, 1500])) == (:settled, -120)
  expect outcome(10, worked([901, 1501])) == (:ongoing, -120)
  expect outcome(9, worked([1930, 2530])) == (:settled, -120)
}
