// Where the log begins, as it stands in its form.
import time { Date }
import ../rules/logbook { Logbook, StartDate }
import ../rules/minutes { Amount }
import ./typed { Problem }

pub data StartDraft { start: Date?, opening: Text = "" }

pub fn StartDraft.of(log: Logbook) -> StartDraft {
  StartDraft { start: log.start, opening: minutes.signed(log.opening) }
}

pub fn StartDraft.to_start(self) -> (StartDate, Amount) fails Problem {
  date = @start else fail Problem { message: "Choose the day to count from." }
  start = StartDate.of(date)
    else fail Problem { message: "Count from a day between 2000 and 2099." }
  opening = if @opening.is_blank() { 0 } else { typed.amount(@opening) }
  (start, opening else fail Problem { message: "Type the balance like +3:20 or -45m." })
}

// `shown` is the starting point that her form began with.
pub fn move_start(edit log: Logbook, shown: (StartDate, Amount), start: StartDate, opening: Amount)
    fails Problem {
  claim succeeds == (shown == (old log.start, old log.opening))
  claim identical(log, if succeeds { Logbook { ..old log, start, opening } } else { old log })

  if (log.start, log.opening) != shown {
    fail Problem {
      message: "Another tab has changed the starting point, or Undo or a restore has. Yours wasn’t saved.",
    }
  }

  (log.start, log.opening) = (start, opening)
}
