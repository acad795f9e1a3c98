import ./fixtures { at, finished, running, usual_breaks }

test "a finished day's breaks are added together" {
  shift = finished([800, 1000, 1005, 1200, 1215, 1630])
  expect shift.tally(usual_breaks, at(2000)) == Tally { worked: 490, rested: 20, deducted: 10 }
}

test "a running day is counted up to now, even if later times are typed" {
  shift = running([800, 1200, 1230])
  expect shift.tally(usual_breaks, at(700)) == Tally {}
  expect shift.tally(usual_breaks, at(1210)) == Tally { worked: 240, rested: 10 }
  expect shift.tally(usual_breaks, at(1500)) == Tally { worked: 390, rested: 30 }
  expect running([800, 1200]).tally(usual_breaks, at(1300)) == Tally { worked: 240, rested: 60 }
}

test "punches move a shift through its phases" {
  expect running([800]).punched(:on_break, at(1200)) == running([800, 1200])
  expect running([800, 1200]).punched(:working, at(1230)) == running([800, 1200, 1230])
  expect running([800, 1200]).punched(:working, at(1200)) == running([800])
  expect running([800, 1200]).punched(:over, at(1300)) == finished([800, 1200])
  expect finished([800, 1600]).punched(:working, at(1900)) == running([800, 1600, 1900])
  expect finished([800, 1600]).punched(:over, at(1601)) == finished([800, 1600])
  expect running([800]).punched(:over, at(759)) is none
}

test "a tally agrees with counting the minutes one by one" (
  start: Time,
  others: List<Time>,
  goes_home: Bool,
  until: Time,
) {
  stamps = (others + [start]).sorted()
  shift = Shift { stamps, is_over: goes_home and stamps.size % 2 == 0 }
  var worked = 0, rested = 0
  for minute in 0..until {
    passed = stamps.count(stamp => stamp <= minute)
    if passed == 0 or (shift.is_over and passed == stamps.size) { continue }
    if passed % 2 == 1 { worked += 1 } else { rested += 1 }
  }

  expect shift.tally(BreakPolicy {}, until) == Tally { worked, rested }
}
