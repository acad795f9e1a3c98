// Today's times as they stand in their fields, which stay open while the log changes under them.
import time { Date }
import ../rules/entry { Entry }
import ../rules/shift { Shift }
import ./day_form { DayDraft }
import ./shift_form { ShiftDraft }

// The times that are `accounted_for` can be dropped without a word. Either the log gave them, or
// she has tried to save them, and was told if that was refused.
pub data TodayDraft { times: ShiftDraft = ShiftDraft {}, accounted_for: Shift? = none }

// Fields that can't be read yet hold no shift, not even an empty one.
pub fn TodayDraft.holds(self, shift: Shift?) -> Bool {
  (@times.to_shift() == shift) catch _ { false }
}

// What new times in the log do to the fields. They're `tidied` if they already hold those times, as
// after her own save. Otherwise they're `replaced`, and that may be `typing_lost`.
pub type Followed = tidied | replaced | typing_lost

table what_follows(holds_saved: Bool, is_accounted_for: Bool) -> Followed {
  true  | _     => :tidied
  false | true  => :replaced
  false | false => :typing_lost
}

pub fn TodayDraft.follow(edit self, saved: Shift?) -> Followed {
  followed = what_follows(@holds(saved), @holds(@accounted_for))

  // After her own save she may still be typing, so her rows stay as they are.
  @times = if followed == :tidied { @times.tidied() } else { ShiftDraft.of(saved) }
  @accounted_for = saved
  followed
}

// The times are saved as a day's editor would save them, so that its claims cover these too. It's
// refused if any part of the day differs from what was `shown`, and the rest of the day is kept.
pub fn TodayDraft.as_day(self, today: Date, shown: Entry) -> DayDraft {
  DayDraft { ..DayDraft.of(today, shown), times: @times }
}
