// How today stands, and the times at which she could end it.
import time { Date }
import ./contract { Contract }
import ./home_time { break_still_due, home_time, short_again_at, tally_at }
import ./ledger { Statement }
import ./logbook { Logbook }
import ./minutes { Time }
import ./shift { Shift, Tally }

// `due` is the work that today asks for, and `home` is when that's done. Stopping at `balanced`
// brings the whole balance to zero, and at `nothing_lost` leaves this month nothing to forfeit.
// Those two are given only while they're still ahead, and differ from `home`.
// `over_maximum` is the part of `so_far` that won't be credited.
pub data Outlook {
  due: Size,
  is_due_over_maximum: Bool,
  so_far: Tally,
  over_maximum: Size,
  home: Time?,
  break_due: Size,
  short_again: Time?,
  balanced: Time?,
  nothing_lost: Time?,
}

// `statement` is this month's. If she hasn't started, this supposes that she starts now.
// A planned stop is left out, so that it changes none of the advice.
pub fn Outlook.of(log: Logbook, statement: Statement, today: Date, now: Time) -> Outlook {
  spec written = log.entry_on(today)
  spec owed = log.owed_on(today)
  spec times = written.shift?.without_planned_stop(now) else Shift.started_at(now)
  spec terms = log.contract_on(today)
  spec rules = terms.breaks
  spec paid = written.paid_minutes(owed)
  spec supposed = terms.capped(paid + result.due, paid)

  // The advice is for today's own times, hours and break rules.
  claim result.due == written.minutes_of(:work, owed)
  claim result.so_far == times.tally(rules, now)
  claim result.over_maximum
    == paid + result.so_far.credited() - terms.capped(paid + result.so_far.credited(), paid)

  // There's no time to go home if the maximum puts today's hours out of reach.
  claim result.is_due_over_maximum == (supposed < paid + result.due)
  claim result.home
    == if result.is_due_over_maximum { none } else { home_time(result.due, times, rules, now) }
  claim if result.home is some(stop) {
    result.break_due == tally_at(stop, times, rules, now).deducted
      and result.short_again == short_again_at(stop, result.due, times, rules, now)
  }

  // The other times do just what they say, to the minute.
  claim if result.balanced is some(stop) {
    earned = terms.capped(paid + tally_at(stop, times, rules, now).credited(), paid)
    stop > now and statement.balance_so_far() + earned - owed == 0
  }

  claim if result.nothing_lost is some(stop) {
    earned = terms.capped(paid + tally_at(stop, times, rules, now).credited(), paid)
    stop > now and supposed - earned == loss_without_plan(log, statement, today, now)
  }

  entry = log.entry_on(today)
  contract = log.contract_on(today)
  policy = contract.breaks
  shares = entry.shares(log.owed_on(today))
  shift = entry.shift?.without_planned_stop(now) else Shift.started_at(now)
  so_far = shift.tally(policy, now)
  creditable = contract.credit_for(shares.work, already: shares.paid_leave)
  is_due_over_maximum = creditable < shares.work
  home = if is_due_over_maximum { none } else { home_time(shares.work, shift, policy, now) }
  to_balance = shares.work + shares.time_off - statement.balance_so_far()
  loss = loss_without_plan(log, statement, today, now)

  Outlook {
    due: shares.work,
    is_due_over_maximum,
    so_far,
    over_maximum: so_far.credited()
      - contract.credit_for(so_far.credited(), already: shares.paid_leave),
    home,
    break_due: home.map(stop => break_still_due(stop, shift, policy, now)) else 0,
    short_again: if home is some(stop) {
      short_again_at(stop, shares.work, shift, policy, now)
    } else {
      none
    },
    balanced: alternative(to_balance, shift, contract, shares.paid_leave, now, home),
    nothing_lost: if loss > 0 {
      alternative(creditable - loss, shift, contract, shares.paid_leave, now, home)
    } else {
      none
    },
  }
}

// The forecast counts a planned stop, so this works the month out again without it.
fn loss_without_plan(log: Logbook, statement: Statement, today: Date, now: Time) -> Int {
  claim if log.entry_on(today).shift?.planned_stop(now) is none { result == statement.forfeited }

  shift = log.entry_on(today).shift
  if shift?.planned_stop(now) is none { return statement.forfeited }
  var unplanned = copy log
  unplanned.set_shift(today, shift?.without_planned_stop(now))
  ledger.carry(unplanned, [statement.month], statement.opening, today, now)[0].forfeited
}

// Coming back from a late break can win back many minutes at once, and so jump over `target`.
// Or the maximum can keep the day's credit short of it.
fn alternative(
  target: Int,
  shift: Shift,
  contract: Contract,
  paid_leave: Size,
  now: Time,
  home: Time?,
) -> Time? {
  stop = try home_time(target, shift, contract.breaks, now)
  work = tally_at(stop, shift, contract.breaks, now).credited()
  is_exact = contract.credit_for(work, already: paid_leave) == target
  if is_exact and stop != now and stop != home { stop } else { none }
}
