// When she can go home.
import ./breaks { BreakPolicy }
import ./minutes { Time }
import ./shift { Shift, Tally }

// Returns the first minute before midnight at which she can stop with `target` minutes credited.
pub fn home_time(target: Int, shift: Shift, policy: BreakPolicy, now: Time) -> Time? {
  // Going home then never leaves her short.
  claim if result is some(found) {
    now <= found < minutes.per_day and tally_at(found, shift, policy, now).credited() >= target
  }

  // She isn't kept a minute longer than she has to be, even by a time that she has typed ahead.
  claim every sooner in now..(result else minutes.per_day) {
    tally_at(sooner, shift, policy, now).credited() < target
  }

  // Each minute is tried, because crossing a break rule's threshold can make the credit drop.
  working = resumed(shift, now)
  for stop in now..minutes.per_day {
    card = if stop > now { working } else { shift }
    if card.tally_on_leaving(policy, stop).credited() >= target { return stop }
  }

  none
}

// Returns how much of a required break would still be missing, if she worked from now to `stop`.
// Taking that much more costs her nothing, since it would be deducted anyway.
pub fn break_still_due(stop: Time, shift: Shift, policy: BreakPolicy, now: Time) -> Size {
  tally_at(stop, shift, policy, now).deducted
}

// Returns when staying on past `home` would take her back under `target`, as it can when a day
// ends just short of a break rule's threshold.
pub fn short_again_at(
  home: Time,
  target: Int,
  shift: Shift,
  policy: BreakPolicy,
  now: Time,
) -> Time? {
  claim if result is some(late) {
    late >= home and tally_at(late, shift, policy, now).credited() < target
  }

  claim every sooner in home..(result else minutes.per_day) {
    tally_at(sooner, shift, policy, now).credited() >= target
  }

  working = resumed(shift, now)
  for stop in home..minutes.per_day {
    card = if stop > now { working } else { shift }
    if card.tally_on_leaving(policy, stop).credited() < target { return stop }
  }

  none
}

// Returns what the day comes to if she goes home at `stop`, with no breaks but those that are
// written down. A break that she's on is taken to end now, but counts only if she comes back.
pub fn tally_at(stop: Time, shift: Shift, policy: BreakPolicy, now: Time) -> Tally {
  card = if stop > now { resumed(shift, now) } else { shift }
  card.tally_on_leaving(policy, stop)
}

fn resumed(shift: Shift, now: Time) -> Shift {
  claim never panics
  claim result.start() == shift.start() and not result.is_over

  // She works when her times say so, and from when they run out, but no past break becomes work.
  claim every minute: Int {
    result.is_at_work(minute)
      == (shift.is_at_work(minute) or (minute >= now and minute >= shift.last_stamp()))
  }

  shift.punched(:working, max(now, shift.last_stamp())) else panic("she can always start work")
}

// If she follows the advice with the buttons, her card comes to just what the advice supposed.
// She keeps to the breaks that are typed, and comes straight back from one that has no end.
pub proof fn the_card_agrees(stop: Time, shift: Shift, policy: BreakPolicy, now: Time) {
  claim if shift.punched(:over, now) is some(card) {
    card.tally(policy, card.last_stamp()) == tally_at(now, shift, policy, now)
  }

  claim if stop > now
      and shift.punched(:working, max(now, shift.last_stamp()))?.punched(:over, stop)
        is some(card) {
    card.tally(policy, card.last_stamp()) == tally_at(stop, shift, policy, now)
  }
}
