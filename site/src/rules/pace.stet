// How much more than her contract hours she really works.
import time { Date }
import ./day { Day }
import ./logbook { Logbook }

pub const most_days_measured = 20
pub const fewest_days_measured = 5

// Returns the average gain of her latest ordinary days that have a stop.
pub fn measured_extra(log: Logbook, today: Date) -> Int {
  spec dates = measured_days(log, today)
  spec gained = dates.sum(date => gain_by_the_card(log, date))
  claim if dates.size < 5 or gained < 0 {
    result == 0
  } else {
    result * dates.size <= gained < (result + 1) * dates.size
  }

  claim result >= 0

  days = measured_days(log, today)
  if days.size < fewest_days_measured { return 0 }
  max(0, days.sum(date => Day.of(log, date, today, 0).change())) / days.size
}

spec fn gain_by_the_card(log: Logbook, date: Date) -> Int {
  times = log.entry_on(date).shift else return 0
  tally = times.tally(log.contract_on(date).breaks, times.last_stamp())
  tally.worked - tally.deducted - log.owed_on(date)
}

fn measured_days(log: Logbook, today: Date) -> List<Date> {
  claim result.size <= 20
  claim every date in result { log.start <= date < today and is_measurable(log, date) }

  // A day is left out only for twenty later ones.
  claim every date: Date {
    if log.start <= date < today and is_measurable(log, date) and not result.has(date) {
      result.size == 20 and every later in result { date < later }
    }
  }

  all = log.start.through(today).filter(date => date < today and is_measurable(log, date))
  all[max(0, all.size - most_days_measured)..]
}

fn is_measurable(log: Logbook, date: Date) -> Bool {
  log.entry_on(date).has_stop() and log.is_ordinary_day(date)
}
