// Stopping a shift that has run past midnight.
import time { Date }
import ./entry { Entry }
import ./logbook { Logbook }
import ./minutes { Time, per_day, per_hour }

// From then on, a shift with no stop was more likely forgotten than still going on.
const morning = 6 * per_hour

// Returns whether she may still be at yesterday's work. Only she knows whether she is.
pub fn can_stop(log: Logbook, today: Date, now: Time) -> Bool {
  claim result
    == (now < 360
      and log.entry_on(today).shift is none
      and today.plus_days(-1) is some(yesterday)
      and yesterday >= log.start
      and log.entry_on(yesterday).shift is some(times)
      and not times.is_over
      and times.stamps[0] <= now + 1440)

  if now >= morning or log.entry_on(today).shift is not none { return false }
  yesterday = today.plus_days(-1) else return false
  shift = log.entry_on(yesterday).shift else return false
  log.takes_times(yesterday) and not shift.is_over and shift.start() <= per_day + now
}

pub data NothingToStop {}

// Returns the times that it dropped.
pub fn stop(edit log: Logbook, today: Date, now: Time) -> List<Time> fails NothingToStop {
  claim succeeds == can_stop(old log, today, now)
  claim if fails { identical(log, old log) }

  claim if succeeds and today.plus_days(-1) is some(yesterday) {
    (before, after) = ((old log).entry_on(yesterday), log.entry_on(yesterday))
    log.differs_only_on(yesterday, old log)
      and after == Entry { ..before, shift: after.shift }
      and after.has_stop()
  }

  // It keeps every minute that she has worked, and adds none that she hasn't.
  claim if succeeds and today.plus_days(-1) is some(yesterday) {
    (before, after) = ((old log).entry_on(yesterday), log.entry_on(yesterday))
    before.shift is some(was) and after.shift is some(stopped) and every minute: Int {
      stopped.is_at_work(minute) == (minute < now + 1440 and was.is_at_work(minute))
    }
  }

  if not can_stop(log, today, now) { fail NothingToStop {} }
  yesterday = today.plus_days(-1) else fail NothingToStop {}
  log.punch(yesterday, :over, per_day + now)
}
