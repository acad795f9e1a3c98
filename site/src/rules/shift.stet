// One day's times, as a punch card would have them.
import json { Json }
import ./breaks { BreakPolicy }
import ./minutes { Time }

// The stamps alternate between starting work and leaving it, so 08:00, 12:00, 12:30 and 16:30 are
// a day with one break. If the last stamp leaves work, `is_over` tells going home from a break.
pub data Shift is Json { stamps: List<Time>, is_over: Bool }
  where stamps.size > 0 and (not is_over or stamps.size % 2 == 0) and is_in_order(stamps)

pub fn is_in_order(stamps: [Time]) -> Bool {
  every i in 1..stamps.size { stamps[i - 1] <= stamps[i] }
}

pub fn Shift.started_at(start: Time) -> Shift { Shift { stamps: [start], is_over: false } }

pub type Phase = working | on_break | over

pub fn Shift.phase(self) -> Phase {
  if @is_over { :over } else if @stamps.size % 2 == 0 { :on_break } else { :working }
}

pub fn Shift.start(self) -> Time { @stamps[0] }
pub fn Shift.last_stamp(self) -> Time { @stamps[@stamps.size - 1] }

// A stop that's typed ahead is only a plan until its minute comes.
pub fn Shift.planned_stop(self, now: Time) -> Time? {
  if @is_over and @last_stamp() > now { @last_stamp() } else { none }
}

pub fn Shift.without_planned_stop(self, now: Time) -> Shift {
  claim if @is_over and @last_stamp() > now {
    not result.is_over and result.stamps + [@last_stamp()] == @stamps
  } else {
    result == self
  }

  if @planned_stop(now) is none { return self }
  Shift { stamps: @stamps[..@stamps.size - 1], is_over: false }
}

// Returns the shift without its times that are later than `now`, or none if she has yet to start.
pub fn Shift.as_of(self, now: Time) -> Shift? {
  claim (result is none) == (now < @start())
  claim if result is some(past) {
    past.stamps.size <= @stamps.size and every i, stamp in @stamps {
      past.stamps.get(i) == if stamp <= now { some(stamp) } else { none }
    }
  }

  // Its phase is what her times say that she's doing in that minute.
  claim if result is some(past) {
    (past.phase() == :working) == @is_at_work(now)
      and (past.phase() == :over) == (@is_over and @last_stamp() <= now)
  }

  latest = try @stamps.find_last_where(stamp => stamp <= now)
  Shift { stamps: @stamps[..latest + 1], is_over: @is_over and latest == @stamps.size - 1 }
}

// She's at work from each stamp that starts work until the next stamp, if there is one.
pub spec fn Shift.is_at_work(self, minute: Int) -> Bool {
  any i, stamp in @stamps {
    i % 2 == 0 and stamp <= minute and (i == @stamps.size - 1 or minute < @stamps[i + 1])
  }
}

pub spec fn Shift.minutes_at_work(self, until: Int) -> Int {
  if until <= 0 { return 0 }
  @minutes_at_work(until - 1) + if @is_at_work(until - 1) { 1 } else { 0 }
}

// `worked` leaves out the breaks that were taken, and `deducted` is for those that weren't.
pub data Tally { worked: Size = 0, rested: Size = 0, deducted: Size = 0 } where deducted <= worked

pub fn Tally.credited(self) -> Size { @worked - @deducted }

// Adds up the shift as far as `until`. One that isn't over goes on as its last stamp left it.
pub fn Shift.tally(self, policy: BreakPolicy, until: Time) -> Tally {
  // Every minute since the start is either work or a break.
  spec end = if @is_over { min(until, @last_stamp()) } else { until }
  claim result.worked + result.rested == max(0, end - @start())
  claim result.worked == @minutes_at_work(until)
  claim result.deducted == policy.deduction(result.worked, result.rested)
  claim never panics

  var worked: Size = 0, rested: Size = 0
  proof count_stretch(self, 0, 0, min(@stamps[0], until))
  for i in 1..@stamps.size {
    invariant worked == @minutes_at_work(min(@stamps[i - 1], until))

    proof count_stretch(self, i, min(@stamps[i - 1], until), min(@stamps[i], until))
    stretch = min(@stamps[i], until) - min(@stamps[i - 1], until)
    if i % 2 == 1 { worked += stretch } else { rested += stretch }
  }

  proof count_stretch(self, @stamps.size, min(@last_stamp(), until), until)
  since_last_stamp = max(0, until - @last_stamp())
  match @phase() {
    :working => worked += since_last_stamp
    :on_break => rested += since_last_stamp
    :over => {}
  }

  Tally { worked, rested, deducted: policy.deduction(worked, rested) }
}

pub fn Shift.tally_on_leaving(self, policy: BreakPolicy, stop: Time) -> Tally {
  @tally(policy, @end_for(stop))
}

// Returns where the day ends if she goes home at `stop`. From a break, that's where it began.
fn Shift.end_for(self, stop: Time) -> Time {
  claim result <= stop and every minute in result..stop { not @is_at_work(minute) }
  claim if @is_at_work(stop) or stop < @start() {
    result == stop
  } else {
    @stamps.has(result) and every stamp in @stamps { stamp <= result or stamp > stop }
  }

  claim if stop >= @last_stamp() {
    result == if @phase() == :working { stop } else { @last_stamp() }
  }

  latest = @stamps.find_last_where(stamp => stamp <= stop) else return stop
  if latest % 2 == 1 { @stamps[latest] } else { stop }
}

// Returns the shift after a punch at `now` that puts it in `next`. Going home from a break ends the
// day where the break began, and coming back after going home makes the time away a break.
// Any later times are dropped first. Before the start, the only punch is one that starts work.
pub fn Shift.punched(self, next: Phase, now: Time) -> Shift? {
  claim (result is none) == (now < @start() and next != :working)
  claim if result is some(shift) {
    shift.phase() == next and shift.start() == min(@start(), now) and shift.last_stamp() <= now
  }

  claim if next == :over and result is some(shift) { shift.last_stamp() == @end_for(now) }

  // A punch says what she does from now on, and never changes what she has done.
  claim if result is some(shift) {
    every minute: Int {
      shift.is_at_work(minute) == if minute < now { @is_at_work(minute) } else { next == :working }
    }
  }

  past = @as_of(now) else return if next == :working { Shift.started_at(now) } else { none }
  var stamps = copy past.stamps
  if (past.phase() == :working) != (next == :working) {
    // A break that ends in the minute that it began was a slip of the finger.
    if next == :working and now == past.last_stamp() { _ = stamps.pop() } else { stamps.push(now) }
  }

  Shift { stamps, is_over: next == :over }
}

// Between two stamps, either every minute is work or none is. `passed` stamps come before `from`.
proof fn count_stretch(shift: Shift, passed: Int, from: Int, to: Int) {
  require 0 <= passed <= shift.stamps.size and 0 <= from <= to
  require from == to or passed == 0 or shift.stamps[passed - 1] <= from
  require from == to or passed == shift.stamps.size or to <= shift.stamps[passed]

  claim shift.minutes_at_work(to)
    == shift.minutes_at_work(from) + if passed % 2 == 1 { to - from } else { 0 }

  if from < to { count_stretch(shift, passed, from, to - 1) }
}
