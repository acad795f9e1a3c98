// How today stands, and the times at which she could end it.
import time { Date }
import ./breaks { BreakPolicy }
import ./home_time { break_still_due, home_time, short_again_at, tally_at }
import ./ledger { Statement }
import ./logbook { Logbook }
import ./minutes { Time }
import ./shift { Shift, Tally }

// `due` is the work that today asks for, and `home` is when that's done. Stopping at `balanced`
// brings the whole balance to zero, and at `nothing_lost` leaves this month nothing to forfeit.
// Those two are given only while they're still ahead, and differ from `home`.
pub data Outlook {
  due: Size,
  so_far: Tally,
  home: Time?,
  break_due: Size,
  short_again: Time?,
  balanced: Time?,
  nothing_lost: Time?,
}

// `statement` is this month's. If she hasn't started, this supposes that she starts now.
// A planned stop is left out, so that it changes none of the advice.
pub fn Outlook.of(log: Logbook, statement: Statement, today: Date, now: Time) -> Outlook {
  spec written = log.entry_on(today)
  spec owed = log.owed_on(today)
  spec times = written.shift?.without_planned_stop(now) else Shift.started_at(now)
  spec rules = log.contract_on(today).breaks

  // The advice is for today's own times, hours and break rules.
  claim result.due == written.minutes_of(:work, owed)
  claim result.so_far == times.tally(rules, now)
  claim result.home == home_time(result.due, times, rules, now)
  claim if result.home is some(stop) {
    result.break_due == tally_at(stop, times, rules, now).deducted
      and result.short_again == short_again_at(stop, result.due, times, rules, now)
  }

  // The other times do just what they say, to the minute.
  claim if result.balanced is some(stop) {
    earned = tally_at(stop, times, rules, now).credited() + written.paid_minutes(owed)
    stop > now and statement.balance_so_far() + earned - owed == 0
  }

  claim if result.nothing_lost is some(stop) {
    stop > now
      and result.due - tally_at(stop, times, rules, now).credited()
        == loss_without_plan(log, statement, today, now)
  }

  entry = log.entry_on(today)
  policy = log.contract_on(today).breaks
  shares = entry.shares(log.owed_on(today))
  shift = entry.shift?.without_planned_stop(now) else Shift.started_at(now)
  home = home_time(shares.work, shift, policy, now)
  to_balance = shares.work + shares.time_off - statement.balance_so_far()
  to_limit = shares.work - loss_without_plan(log, statement, today, now)

  Outlook {
    due: shares.work,
    so_far: shift.tally(policy, now),
    home,
    break_due: home.map(stop => break_still_due(stop, shift, policy, now)) else 0,
    short_again: if home is some(stop) {
      short_again_at(stop, shares.work, shift, policy, now)
    } else {
      none
    },
    balanced: alternative(to_balance, shift, policy, now, home),
    nothing_lost: alternative(to_limit, shift, policy, now, home),
  }
}

// The forecast counts a planned stop, so this works the month out again without it.
fn loss_without_plan(log: Logbook, statement: Statement, today: Date, now: Time) -> Int {
  claim if log.entry_on(today).shift?.planned_stop(now) is none { result == statement.forfeited }

  shift = log.entry_on(today).shift
  if shift?.planned_stop(now) is none { return statement.forfeited }
  var unplanned = copy log
  unplanned.set_shift(today, shift?.without_planned_stop(now))
  ledger.carry(unplanned, [statement.month], statement.opening, today, now)[0].forfeited
}

// Coming back from a late break can win back many minutes at once, and so jump over `target`.
fn alternative(target: Int, shift: Shift, policy: BreakPolicy, now: Time, home: Time?) -> Time? {
  stop = try home_time(target, shift, policy, now)
  is_exact = tally_at(stop, shift, policy, now).credited() == target
  if is_exact and stop != now and stop != home { stop } else { none }
}
