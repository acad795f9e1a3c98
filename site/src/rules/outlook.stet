// How today stands, and the times at which she could end it.
import time { Date }
import ./home_time { break_still_due, home_time, short_again_at }
import ./ledger { Statement }
import ./logbook { Logbook }
import ./minutes { Time }
import ./shift { Shift, Tally }

// `due` is the work that today asks for, and `home` is when that's done. Stopping at `balanced`
// brings the whole balance to zero, and at `nothing_lost` leaves this month nothing to forfeit.
// Those two are given only while they're still ahead, and differ from `home`.
pub data Outlook {
  due: Size,
  so_far: Tally,
  home: Time?,
  break_due: Size,
  short_again: Time?,
  balanced: Time?,
  nothing_lost: Time?,
}

// `statement` is this month's. If she hasn't started, this supposes that she starts now.
pub fn Outlook.of(log: Logbook, statement: Statement, today: Date, now: Time) -> Outlook {
  entry = log.entry_on(today)
  policy = log.contract_on(today).breaks
  shares = entry.shares(log.owed_on(today))
  shift = entry.shift else Shift.started_at(now)
  home = home_time(shares.work, shift, policy, now)
  to_balance = shares.work + shares.time_off - statement.balance_so_far()
  to_limit = shares.work - statement.forfeited

  Outlook {
    due: shares.work,
    so_far: shift.tally(policy, now),
    home,
    break_due: home.map(stop => break_still_due(stop, shift, policy, now)) else 0,
    short_again: if home is some(stop) {
      short_again_at(stop, shares.work, shift, policy, now)
    } else {
      none
    },
    balanced: alternative(home_time(to_balance, shift, policy, now), now, home),
    nothing_lost: alternative(home_time(to_limit, shift, policy, now), now, home),
  }
}

fn alternative(stop: Time?, now: Time, home: Time?) -> Time? {
  if stop == now or stop == home { none } else { stop }
}
