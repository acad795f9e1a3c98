import ./contract { Contract }
import ./fixtures { april, at, full_time_from, march, part_time, twenty_hours_over }

fn plan_for(log: Logbook, today: Date) -> Plan {
  Plan.of(Forecast.of(log, today), at(900)) else panic("hours are at risk")
}

test "the plan takes one first offer after another, and lists them by date" {
  plan = plan_for(twenty_hours_over(), march(1))
  expect plan.days == [
    Offer { date: march(12), portion: :afternoon, cost: 240, saved: 270 },
    Offer { date: march(19), portion: :whole_day, cost: 480, saved: 510 },
    Offer { date: march(26), portion: :whole_day, cost: 480, saved: 510 },
  ]
  expect [plan.used(), plan.saved(), plan.still_lost()] == [1200, 1290, 0]
}

test "it goes on to other workdays once the Fridays are taken" {
  plan = plan_for(full_time_from(march(22), opening: 2040), march(22))
  expect plan.days.map(day => day.date) == [march(26), march(30), march(31)]
}

test "it ends when its month loses nothing, though a later one still does" {
  var log = full_time_from(march(1), opening: 660)
  log.change_contract(april(1), Contract { ..part_time, carryover_limit: 0 })
  plan_for(log, march(1)).book(edit log, march(1), at(900))
  expect log.entries.keys() == [march(26)]
  expect plan_for(log, march(1)).loss == Loss { month: april(1).year_month(), amount: 420 }
}

test "a plan isn't booked if only its figures have changed" {
  var log = twenty_hours_over()
  plan = plan_for(log, march(1))
  log.opening += 1
  expect plan_for(log, march(1)).days == plan.days
  expect plan.book(edit log, march(1), at(900)) fails OutOfDate {}
  expect log.entries.size == 0
}
