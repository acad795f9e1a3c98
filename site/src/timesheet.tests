import time { Date }
import ./rules/entry { Entry }
import ./rules/fixtures { at, capped_from, february, full_time_from, long_day, march, worked }

fn rows(log: Logbook, today: Date) -> List<Text> {
  to_csv(log, ledger.statements(log, today, at(1500)))
    .lines()[1..]
    .map(row => row.replace("\"", ""))
}

test "a deficit is written as a number, and a note isn't written as a formula" {
  var log = full_time_from(march(1))
  log.write(march(1), Entry { ..Entry.whole_day(:time_off), note: "=1+1" })
  expect rows(log, march(2)) == ["2027-03-01,Flex time off,Flex time off,,0,0,0,480,0,-480,'=1+1,0"]
}

test "a month goes on from what was carried over, as far as a today that's over" {
  var log = full_time_from(february(28), opening: 650)
  for day in [1, 2] { log.write(march(day), worked([800, 1400])) }
  expect rows(log, march(1)) == [
    "2027-02-28,Work,Work,,0,0,0,0,50,600,,0",
    "2027-03-01,Work,Work,08:00 14:00,360,0,0,480,0,480,,0",
  ]
  expect rows(log, february(27)).is_empty()
}

test "the last column has what's over the daily maximum" {
  var log = capped_from(march(1))
  log.write(march(1), Entry { ..long_day(), note: "Audit" })
  log.write(march(2), worked([800, 1400]))
  expect rows(log, march(2)) == [
    "2027-03-01,Work,Work,07:00 12:00 12:45 19:00,675,0,0,480,0,120,Audit,75",
    "2027-03-02,Work,Work,08:00 14:00,360,0,0,480,0,0,,0",
  ]
  expect to_csv(log, []).replace("\"", "").lines()[0].ends_with(",Note,Over daily maximum (min)")
}
