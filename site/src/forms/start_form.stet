// Where the log begins, as it stands in its form.
import time { Date }
import ../rules/logbook { StartDate }
import ../rules/minutes { Amount }
import ./typed { Problem }

pub data StartDraft { start: Date?, opening: Text = "" }

pub fn StartDraft.to_start(self) -> (StartDate, Amount) fails Problem {
  date = @start else fail Problem { message: "Choose the day to count from." }
  start = StartDate.of(date)
    else fail Problem { message: "Count from a day between 2000 and 2099." }
  opening = if @opening.is_blank() { 0 } else { typed.amount(@opening) }
  (start, opening else fail Problem { message: "Type the balance like +3:20 or -45m." })
}
