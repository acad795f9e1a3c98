// What she has written down about one day.
import json { Json }
import ./minutes { DayLength }
import ./shift { Shift }

// How a morning or an afternoon was spent. Time off is paid for out of the balance.
pub table Kind | label: Str       | is_paid_leave: Bool {
  work         | "Work"           | false
  leave        | "Paid leave"     | true
  holiday      | "Public holiday" | true
  sick         | "Sick leave"     | true
  time_off     | "Flex time off"  | false
}

// How much of a day is booked off. A morning is never offered.
pub type Portion = whole_day | afternoon

pub data Entry is Json {
  morning: Kind = :work,
  afternoon: Kind = :work,
  shift: Shift? = none,
  note: Text = "",
} where shift is none or morning == :work or afternoon == :work

pub fn Entry.whole_day(kind: Kind) -> Entry { Entry { morning: kind, afternoon: kind } }

pub fn Entry.has(self, kind: Kind) -> Bool { @morning == kind or @afternoon == kind }
pub fn Entry.has_work(self) -> Bool { @has(:work) }
pub fn Entry.has_stop(self) -> Bool { @shift?.is_over else false }

// A blank day has no times and no absence, though it may have a note.
pub fn Entry.is_blank(self) -> Bool { @morning == :work and @afternoon == :work and @shift is none }

pub spec fn Entry.is_booking_of(self, before: Entry, portion: Portion) -> Bool {
  morning: Kind = if portion == :afternoon { :work } else { :time_off }
  self == Entry { morning, afternoon: :time_off, note: before.note }
}

// Gives each half that's still work the same half of `absence`. A day with times stays as it is.
pub fn Entry.filled_with(self, absence: Entry) -> Entry {
  if @shift is not none { return self }
  Entry {
    morning: if @morning == :work { absence.morning } else { @morning },
    afternoon: if @afternoon == :work { absence.afternoon } else { @afternoon },
    note: @note,
  }
}

// A day's contract hours, divided by how they are covered.
pub data Shares { work: Size, paid_leave: Size, time_off: Size }

// Each half of the day takes half of its hours, and the morning gets an odd minute.
pub spec fn Entry.minutes_of(self, kind: Kind, owed: Int) -> Int {
  in_morning = if @morning == kind { (owed + 1) / 2 } else { 0 }
  in_afternoon = if @afternoon == kind { owed / 2 } else { 0 }
  in_morning + in_afternoon
}

pub spec fn Entry.paid_minutes(self, owed: Int) -> Int {
  @minutes_of(:leave, owed) + @minutes_of(:holiday, owed) + @minutes_of(:sick, owed)
}

pub fn Entry.shares(self, owed: DayLength) -> Shares {
  claim result.work == @minutes_of(:work, owed)
  claim result.paid_leave == @paid_minutes(owed)
  claim result.time_off == @minutes_of(:time_off, owed)

  // No minute is lost to rounding, or covered twice.
  claim result.work + result.paid_leave + result.time_off == owed
  claim if @morning.is_paid_leave and @afternoon.is_paid_leave { result.paid_leave == owed }
  claim if @morning.is_paid_leave != @afternoon.is_paid_leave {
    owed - 1 <= 2 * result.paid_leave <= owed + 1
  }

  var shares = Shares { work: 0, paid_leave: 0, time_off: 0 }
  shares.add(@morning, owed - owed / 2)
  shares.add(@afternoon, owed / 2)
  shares
}

fn Shares.add(edit self, kind: Kind, minutes: DayLength) {
  match kind {
    :work => @work += minutes
    :leave | :holiday | :sick => @paid_leave += minutes
    :time_off => @time_off += minutes
  }
}

expect Entry { morning: :leave }.shares(461) == Shares { work: 230, paid_leave: 231, time_off: 0 }
expect Entry.whole_day(:time_off).shares(480) == Shares { work: 0, paid_leave: 0, time_off: 480 }
