import ./entry { Entry }
import ./fixtures { april, at, full_time_from, long_week, march, part_time, stopping_at }

test "notice is counted in calendar days" {
  var log = full_time_from(march(1))
  log.preferences.notice = 4
  expect march(5).through(march(10)).filter(date => is_open(date, log, march(5)))
    == [march(9), march(10)]
}

test "time off saves its day's extra too, but only in the first month" {
  var log = long_week()
  log.preferences.extra = 5
  log.change_contract(april(1), part_time)
  forecast = Forecast.of(log, march(8))
  loss = Loss { month: april(1).year_month(), amount: 229 }
  expect forecast.next_loss(at(900)) == loss
  expect saving(april(1), :afternoon, forecast, loss, at(900)) == 180
  expect saving(march(31), :afternoon, forecast, loss, at(900)) == 229

  measured = Forecast.of(long_week(), march(8))
  expect saving(
    march(26),
    :afternoon,
    measured,
    Loss { month: march(1).year_month(), amount: 325 },
    0,
  ) == 267
}

test "hours that she only expects to earn pay for nothing" {
  var log = full_time_from(march(1), opening: 479)
  log.preferences.extra = 240
  forecast = Forecast.of(log, march(1))
  expect is_affordable(march(26), :afternoon, forecast)
    and not is_affordable(march(26), :whole_day, forecast)
}

test "only what wouldn't have been forfeited is missed by a later day off" {
  (opening, can_pay) = each((960, true), (959, false))
  var log = full_time_from(march(1), opening: opening)
  log.write(april(6), Entry.whole_day(:time_off))
  expect is_affordable(march(26), :whole_day, Forecast.of(log, march(1))) == can_pay
}

test "an earlier deficit doesn't matter once planned work has made it up" {
  var log = full_time_from(march(1), opening: -60)
  log.write(march(10), stopping_at(2145))
  forecast = Forecast.of(log, march(1))
  expect is_affordable(march(11), :afternoon, forecast)
    and not is_affordable(march(9), :afternoon, forecast)
}
