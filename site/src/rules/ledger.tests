import ./contract { Contract, DailyMaximum }
import ./entry { Entry, Kind }
import ./fixtures { april, at, february, full_time_from, march, part_time, worked }
import ./shift { Shift }

fn figures(statement: Statement) -> List<Int> {
  [statement.opening, statement.credited, statement.owed, statement.forfeited, statement.closing]
}

test "surplus beyond the limit is forfeited, and the rest opens the next month" {
  var log = full_time_from(february(25), opening: 570)
  log.write(february(24), worked([600, 2000]))  // This is before the start.
  log.write(february(25), worked([800, 1200, 1230, 1730]))
  log.write(february(26), Entry.whole_day(:leave))
  all = statements(log, march(1), at(1500))
  expect figures(all[0]) == [570, 1020, 960, 30, 600]
  expect figures(all[1]) == [600, 23 * 480, 23 * 480, 0, 600]
  expect all[0].readings().map(reading => reading.balance) == [630, 630, 630, 630]
  expect all.size == 14
}

test "a deficit is carried over in full" {
  expect figures(statements(full_time_from(february(24)), march(1), at(1500))[0])
    == [0, 0, 1440, 0, -1440]
}

test "the limit is that of the contract in force on the month's last day" {
  var log = full_time_from(march(1), opening: 500)
  log.change_contract(april(30), part_time)
  expect statements(log, march(1), at(1500))[..3].map(statement => statement.forfeited)
    == [0, 200, 0]
}

test "the balance so far leaves out time off that's only planned" {
  var log = full_time_from(march(1), opening: 500)
  log.write(march(1), worked([800, 1200, 1230, 1700]))
  log.write(march(5), Entry.whole_day(:time_off))
  statement = statements(log, march(2), at(1500))[0]
  expect (statement.balance_so_far(), statement.closing) == (530, 50)
}

test "the months run on through a new year and a leap day" {
  log = full_time_from(Date { year: 2027, month: 12, day: 31 }, opening: -45)
  today = Date { year: 2028, month: 2, day: 29 }
  all = statements(log, today, at(1500))
  expect all[..4].map(statement => "{statement.month}: {statement.days.size}")
    == ["2027-12: 1", "2028-01: 31", "2028-02: 29", "2028-03: 31"]
  expect all[0].opening == -45 and forecast(all, today) == all[2..]
  expect forecast(statements(log, march(1), at(1500)), march(1))[0].opening == -45
}

type Stretch = Int where 0 <= it <= 700
data Jotting { offset: u8, kind: Kind, before_lunch: Stretch, lunch: u8, after_lunch: Stretch }

fn Jotting.entry(self) -> Entry {
  if @kind != :work { return Entry.whole_day(@kind) }
  back = @before_lunch + @lunch
  Entry { shift: Shift { stamps: [0, @before_lunch, back, back + @after_lunch], is_over: true } }
}

fn Jotting.plain_credit(self, owed: Int, maximum: DailyMaximum?) -> Int {
  if @kind == :time_off { return 0 }
  if @kind != :work { return owed }
  total = @before_lunch + @after_lunch
  required = if total > 540 { 45 } else if total > 360 { 30 } else { 0 }
  earned = total - max(0, required - @lunch)
  if maximum is some(most) and earned > most { most } else { earned }
}

fn nth_day(offset: Int) -> Date { february(10).plus_days(offset) else panic("that's a date") }

test "the statements agree with walking through the calendar" (
  jottings: List<Jotting>,
  opening: i16,
  part_time_offset: u8,
  first_maximum: DailyMaximum?,
  later_maximum: DailyMaximum?,
) {
  var log = full_time_from(nth_day(0), opening: opening)
  log.first_contract.daily_maximum = first_maximum
  log.change_contract(nth_day(part_time_offset), Contract {
    ..part_time,
    daily_maximum: later_maximum,
  })

  // Days of leave keep the balance near its limits, where missing days would sink it.
  for offset in 0..300 { log.write(nth_day(offset), Entry.whole_day(:leave)) }
  for jotting in jottings { log.write(nth_day(jotting.offset), jotting.entry()) }

  var balance = Int(opening), closings = List<Int>()
  for offset in 0..300 {
    (workdays, hours, limit) = if offset < part_time_offset { (5, 480, 600) } else { (4, 360, 300) }
    owed = if nth_day(offset).weekday() <= workdays { hours } else { 0 }
    if jottings.last_where(jotting => jotting.offset == offset) is some(jotting) {
      maximum = if offset < part_time_offset { first_maximum } else { later_maximum }
      balance += jotting.plain_credit(owed, maximum) - owed
    }

    if nth_day(offset + 1).day == 1 {
      balance = min(balance, limit)
      closings.push(balance)
    }
  }

  expect statements(log, nth_day(300), at(1500))[..10].map(statement => statement.closing)
    == closings
}
