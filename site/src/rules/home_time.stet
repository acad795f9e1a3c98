// When she can go home.
import ./breaks { BreakPolicy }
import ./minutes { Time }
import ./shift { Shift }

// Returns the first minute before midnight at which she can stop with `target` minutes credited, if
// she takes no breaks but those that are written down. A break that she's on is taken to end now.
pub fn home_time(target: Int, shift: Shift, policy: BreakPolicy, now: Time) -> Time? {
  // Going home then never leaves her short.
  claim if result is some(found) {
    now <= found < minutes.per_day and resumed(shift, now).tally(policy, found).credited() >= target
  }

  // She isn't kept a minute longer than she has to be, even by a time that she has typed ahead.
  claim every sooner in now..(result else minutes.per_day) {
    resumed(shift, now).tally(policy, sooner).credited() < target
  }

  // Each minute is tried, because crossing a break rule's threshold can make the credit drop.
  working = resumed(shift, now)
  for stop in now..minutes.per_day {
    if working.tally(policy, stop).credited() >= target { return stop }
  }

  none
}

// Returns how much of a required break would still be missing, if she worked from now to `stop`.
// Taking that much more costs her nothing, since it would be deducted anyway.
pub fn break_still_due(stop: Time, shift: Shift, policy: BreakPolicy, now: Time) -> Size {
  resumed(shift, now).tally(policy, stop).deducted
}

// Returns when staying on past `home` would take her back under `target`, as it can when a day
// ends just short of a break rule's threshold.
pub fn short_again_at(
  home: Time,
  target: Int,
  shift: Shift,
  policy: BreakPolicy,
  now: Time,
) -> Time? {
  working = resumed(shift, now)
  for stop in home..minutes.per_day {
    if working.tally(policy, stop).credited() < target { return stop }
  }

  none
}

fn resumed(shift: Shift, now: Time) -> Shift {
  claim never panics
  claim result.start() == shift.start() and not result.is_over

  // She works when her times say so, and from when they run out, but no past break becomes work.
  claim every minute: Int {
    result.is_at_work(minute)
      == (shift.is_at_work(minute) or (minute >= now and minute >= shift.last_stamp()))
  }

  shift.punched(:working, max(now, shift.last_stamp())) else panic("no stamp is later than that")
}
