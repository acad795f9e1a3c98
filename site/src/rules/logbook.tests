import ./fixtures { april, full_time, full_time_from, march, part_time, running, worked }

test "each day is owed by the contract in force, in whatever order the changes were made" {
  var log = full_time_from(march(1))
  log.change_contract(april(1), full_time)
  log.change_contract(march(10), part_time)
  days = [march(6), march(9), march(10), march(12), march(31), april(1)]
  expect days.map(date => log.owed_on(date)) == [0, 480, 360, 0, 360, 480]
}

test "a longer absence passes over weekends and days that are spoken for" {
  var log = full_time_from(march(1))
  log.write(march(5), Entry.whole_day(:holiday))
  log.write(march(8), worked([800, 1600]))
  log.write(march(9), Entry { note: "Dentist" })
  expect log.unfilled_workdays_after(march(3), march(10)) == [march(4), march(9), march(10)]
}

test "an entry that says nothing isn't kept" {
  var log = full_time_from(march(1))
  log.write(march(2), worked([800, 1600]))
  log.write(march(2), Entry {})
  expect log.entries.is_empty()
}

test "a logbook reads back from JSON" (log: Logbook) {
  expect json.try_decode<Logbook>(json.encode(log)) == log
}

test "booked time off keeps the day's note, and is the next until its day comes" {
  var log = full_time_from(march(1))
  log.write(march(5), Entry { note: "Birthday" })
  log.mark(march(5), :work, :time_off)
  expect log.entry_on(march(5)).note == "Birthday"
  expect log.next_time_off(march(4)) == march(5) and log.next_time_off(march(5)) is none
}

test "a punch that can't follow the day's times changes nothing" {
  var log = full_time_from(march(1))
  log.set_shift(march(1), running([800, 1200, 1230]))
  log.write(march(2), Entry.whole_day(:leave))
  before = copy log
  expect log.punch(march(1), :over, 479).is_empty()
  log.punch(march(2), :working, 660)
  log.punch(march(3), :over, 660)
  expect log == before
}
