import ./fixtures { at, running, usual_breaks }

test "a break that hasn't been taken is allowed for" {
  expect home_time(480, running([800]), usual_breaks, at(900)) == at(1630)
  expect home_time(480, running([800, 1200, 1220]), usual_breaks, at(1300)) == at(1630)
  expect break_still_due(at(1630), running([800, 1200, 1220]), usual_breaks, at(1300)) == 10
}

test "a long lunch puts it back, minute by minute" {
  expect home_time(480, running([800, 1200]), usual_breaks, at(1250)) == at(1650)
  expect home_time(480, running([800, 1200, 1300]), usual_breaks, at(900)) == at(1700)
}

test "a six-hour day needs no break, unless she stays a minute too long" {
  expect home_time(360, running([800]), usual_breaks, at(1400)) == at(1400)
  expect home_time(360, running([800]), usual_breaks, at(1401)) == at(1430)
}

test "a target that's been met says now, and one that's out of reach says none" {
  expect home_time(-60, running([800]), usual_breaks, at(900)) == at(900)
  expect home_time(480, running([1600]), usual_breaks, at(1700)) is none
}

test "times that are typed ahead don't keep her once the hours are done" {
  lunch_ahead = running([700, 1200, 1230])
  expect home_time(240, lunch_ahead, usual_breaks, at(900)) == at(1100)
  expect home_time(240, lunch_ahead, usual_breaks, at(1210)) == at(1210)
  expect home_time(300, lunch_ahead, usual_breaks, at(900)) == at(1200)
  expect home_time(301, lunch_ahead, usual_breaks, at(900)) == at(1231)
  expect home_time(240, running([700, 1200]), usual_breaks, at(900)) == at(1100)
  expect home_time(240, running([1800, 2430, 2500]), usual_breaks, at(1900)) == at(2200)
}

test "a late break wins back what was deducted only once she's back from it" {
  expect home_time(360, running([800, 1410, 1440]), usual_breaks, at(1405)) == at(1440)
  expect home_time(480, running([800, 1600]), usual_breaks, at(1630)) == at(1631)
  expect home_time(480, running([800, 1600, 1630]), usual_breaks, at(1630)) == at(1630)
  expect home_time(450, running([800, 1600]), usual_breaks, at(1630)) == at(1630)
}

test "stopping at the time that's given earns the target" (
  offsets: List<u8>,
  wait: u8,
  target: minutes.DayLength,
) {
  shift = Shift {
    stamps: (offsets + [0]).sorted().map(offset => Time(at(800) + offset)),
    is_over: false,
  }

  now = each(shift.start(), shift.last_stamp()) + wait
  home = home_time(target, shift, usual_breaks, now) else return
  stopped = shift.punched(:working, max(now, shift.last_stamp()))?.punched(:over, home)
    else panic("the punches are in order")
  expect stopped.tally(usual_breaks, home).credited() >= target
}
