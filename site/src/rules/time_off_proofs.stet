// How time off on one day works its way through the forecast.
part of time_off

// The days of `after` come to the same as those of `before`, but for `hours` less on `date`.
spec fn has_paid(before: Statement, after: Statement, date: Date, hours: Int) -> Bool {
  fall = before.opening - after.opening
  is_in_month = before.month.first_day() <= date <= before.month.last_day()
  after.month == before.month
    and after.limit == before.limit
    and before.credited - before.owed - (after.credited - after.owed)
      == (if is_in_month { hours } else { 0 })
    and after.days.size == before.days.size
    and every i, day in before.days {
      before.balance_after(i) - after.balance_after(i)
        == fall + if is_in_month and date <= day.date { hours } else { 0 }
    }
}

proof fn days_add_up(days: [Day]) {
  claim days.sum(day => day.change()) == days.sum(day => day.credited()) - days.sum(day => day.owed)
}

proof fn one_day_lowers_the_sum(before: [Day], after: [Day], at: Int, hours: Int, count: Int) {
  require before.size == after.size and 0 <= count <= before.size
  require every i, day in before {
    day.change() - after[i].change() == if i == at { hours } else { 0 }
  }

  claim before[..count].sum(day => day.change()) - after[..count].sum(day => day.change())
    == if 0 <= at < count { hours } else { 0 }

  if count > 0 { one_day_lowers_the_sum(before, after, at, hours, count - 1) }
}

proof fn a_day_pays(
  before: Logbook,
  after: Logbook,
  date: Date,
  portion: Portion,
  today: Date,
  other: Date,
) {
  require after.is_booking_of(before, date, portion) and is_open(date, before, today)

  claim Day.of(before, other, today, any_minute).change()
      - Day.of(after, other, today, any_minute).change()
    == if other == date { cost(date, portion, before) } else { 0 }
}

proof fn a_month_pays(before: Forecast, after: Forecast, date: Date, portion: Portion, nth: Int) {
  require after.is_booking_of(before, date, portion) and is_open(date, before.log, before.today)
  require 0 <= nth < 13

  claim has_paid(before.months[nth], after.months[nth], date, cost(date, portion, before.log))

  (was, becomes) = (before.months[nth], after.months[nth])
  hours = cost(date, portion, before.log)
  first = max(was.month.first_day(), before.log.start)
  at = time.days_between(first, date)
  prove becomes.month == was.month
  prove was.is_true_to(before.log, before.today, any_minute)
    and becomes.is_true_to(after.log, before.today, any_minute)
  prove becomes.limit == was.limit and becomes.days.size == was.days.size
  prove every i, day in was.days { time.days_between(first, day.date) == i }
  prove every i, day in was.days {
    (i == at) == (day.date == date) and (i >= at) == (day.date >= date)
  }

  prove every i, day in was.days {
    day.change() - becomes.days[i].change() == if day.date == date { hours } else { 0 }
  } by {
    a_day_pays(before.log, after.log, date, portion, before.today, day.date)
  }

  prove every i in 0..was.days.size {
    was.balance_after(i) - becomes.balance_after(i)
      == was.opening - becomes.opening + if 0 <= at <= i { hours } else { 0 }
  }

  one_day_lowers_the_sum(was.days, becomes.days, at, hours, was.days.size)
  days_add_up(was.days)
}

// How much lower the `nth` month's balances are, from `date` on.
spec fn fall_in(nth: Int, forecast: Forecast, date: Date, hours: Int) -> Int {
  require 0 <= nth <= forecast.months.size

  claim if hours >= 0 { result >= 0 }

  if nth == 0 { return hours }
  (previous, fall) = (forecast.months[nth - 1], fall_in(nth - 1, forecast, date, hours))
  if previous.month.last_day() < date { fall } else { max(0, fall - previous.forfeited) }
}

spec fn can_bear(statement: Statement, date: Date, fall: Int) -> Bool {
  fall == 0
    or statement.month.last_day() < date
    or every i, day in statement.days { day.date < date or statement.balance_after(i) >= fall }
}

proof fn a_month_falls(was: Statement, becomes: Statement, date: Date, hours: Int, fall: Int) {
  require has_paid(was, becomes, date, hours) and fall >= 0
  require every day in was.days { day.date >= was.month.first_day() }
  require if date < was.month.first_day() {
    was.opening - becomes.opening == fall
  } else {
    was.opening == becomes.opening and fall == hours
  }

  claim can_bear(was, date, fall) == is_month_safe(was, becomes)
  claim was.closing - becomes.closing
    == if was.month.last_day() < date { 0 } else { max(0, fall - was.forfeited) }
}

proof fn months_meet(earlier: YearMonth, later: YearMonth, date: Date) {
  require earlier.months_until(later) == 1

  claim (date <= earlier.last_day()) == (date < later.first_day())
  claim earlier.first_day() <= earlier.last_day() and later.first_day() <= later.last_day()
}

proof fn the_fall_is_carried(
  before: Forecast,
  after: Forecast,
  date: Date,
  portion: Portion,
  nth: Int,
) {
  require after.is_booking_of(before, date, portion) and is_open(date, before.log, before.today)
  require 0 <= nth < 13

  spec (was, becomes) = (before.months[nth], after.months[nth])
  spec hours = cost(date, portion, before.log)
  spec fall = fall_in(nth, before, date, hours)
  claim can_bear(was, date, fall) == is_month_safe(was, becomes)
  claim if was.month.last_day() < date {
    was.closing == becomes.closing and fall == hours
  } else {
    was.closing - becomes.closing == max(0, fall - was.forfeited)
  }

  if nth > 0 {
    the_fall_is_carried(before, after, date, portion, nth - 1)
    months_meet(before.months[nth - 1].month, was.month, date)
  }

  a_month_pays(before, after, date, portion, nth)
  prove was.is_true_to(before.log, before.today, any_minute)
  a_month_falls(was, becomes, date, hours, fall)
}

proof fn the_gain_falls(
  before: Forecast,
  after: Forecast,
  date: Date,
  portion: Portion,
  now: Time,
) {
  require after.is_booking_of(before, date, portion) and is_open(date, before.log, before.today)

  claim before.gain(now) - after.gain(now) == before.gain_on(date, now)

  (was, becomes) = (before.months[0], after.months[0])
  first = max(was.month.first_day(), before.log.start)
  at = time.days_between(first, date)
  prove becomes.month == was.month
  prove was.is_true_to(before.log, before.today, any_minute)
    and becomes.is_true_to(after.log, before.today, any_minute)
  prove becomes.days.size == was.days.size
  prove every i, day in was.days {
    time.days_between(first, day.date) == i and becomes.days[i].date == day.date
  }

  prove every i, day in was.days { (i == at) == (day.date == date) }
  prove (0 <= at < was.days.size) == (date <= was.month.last_day())
  prove every day in was.days {
    before.gain_on(day.date, now) - after.gain_on(day.date, now)
      == if day.date == date { before.gain_on(date, now) } else { 0 }
  } by {
    only_its_own_day_gains_less(before, after, date, portion, now, day.date)
  }

  one_gain_lowers_the_sum(
    was.days,
    becomes.days,
    day => before.gain_on(day.date, now),
    day => after.gain_on(day.date, now),
    at,
    before.gain_on(date, now),
  )
}

// The gains are passed in, so that the induction needn't look into how they're worked out.
proof fn one_gain_lowers_the_sum(
  before: [Day],
  after: [Day],
  gain_before: fn(Day) -> Int,
  gain_after: fn(Day) -> Int,
  at: Int,
  fall: Int,
) {
  require before.size == after.size
  require every i, day in before {
    gain_before(day) - gain_after(after[i]) == if i == at { fall } else { 0 }
  }

  claim before.sum(gain_before) - after.sum(gain_after)
    == if 0 <= at < before.size { fall } else { 0 }

  if before.size > 0 {
    last = before.size - 1
    one_gain_lowers_the_sum(before[..last], after[..last], gain_before, gain_after, at, fall)
  }
}

proof fn only_its_own_day_gains_less(
  before: Forecast,
  after: Forecast,
  date: Date,
  portion: Portion,
  now: Time,
  other: Date,
) {
  require after.is_booking_of(before, date, portion)

  claim after.gain_on(other, now) == if other == date { 0 } else { before.gain_on(other, now) }

  prove after.months[0].month == before.months[0].month
  prove after.log.contract_on(other) == before.log.contract_on(other)
}

proof fn the_pace_falls(
  before: Forecast,
  after: Forecast,
  date: Date,
  portion: Portion,
  now: Time,
  nth: Int,
) {
  require after.is_booking_of(before, date, portion) and is_open(date, before.log, before.today)
  require 0 <= nth < 13
    and every i in 0..nth { before.lost_at_pace(before.months[i].month, now) == 0 }

  spec fall = cost(date, portion, before.log) + before.gain_on(date, now)
  claim after.months[nth].limit == before.months[nth].limit
  claim before.reached_at_pace(nth, now) - after.reached_at_pace(nth, now)
    == if date <= before.months[nth].month.last_day() { fall } else { 0 }
  claim every i in 0..nth { after.lost_at_pace(after.months[i].month, now) == 0 }

  a_month_pays(before, after, date, portion, nth)
  if nth == 0 {
    the_gain_falls(before, after, date, portion, now)
  } else {
    the_pace_falls(before, after, date, portion, now, nth - 1)
  }
}
