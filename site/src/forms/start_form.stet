// Where the log begins, as it stands in its form.
import time { Date }
import ../rules/logbook { Logbook, StartDate }
import ../rules/minutes { Amount }
import ./draft { Draft, SettingsDraft }
import ./typed { Problem }

// `opened` is what the fields began with. It's none on the first screen, which has no log yet.
pub data StartDraft { opened: (StartDate, Amount)? = none, start: Date?, opening: Text = "" }

pub fn StartDraft.of(log: Logbook) -> StartDraft {
  StartDraft {
    opened: (log.start, log.opening),
    start: log.start,
    opening: minutes.signed(log.opening),
  }
}

pub fn StartDraft.to_start(self) -> (StartDate, Amount) fails Problem {
  date = @start else fail Problem { message: "Choose the day to count from." }
  start = StartDate.of(date)
    else fail Problem { message: "Count from a day between 2000 and 2099." }
  opening = if @opening.is_blank() { 0 } else { typed.amount(@opening) }
  (start, opening else fail Problem { message: "Type the balance like +3:20 or -45m." })
}

pub StartDraft is Draft, SettingsDraft {
  fn check_fields(self) fails Problem { _ = @to_start() }

  fn save(self, edit log: Logbook) fails Problem {
    claim succeeds == (@opened == (old log.start, old log.opening) and @to_start() returns _)
    claim if fails { identical(log, old log) }
    claim if succeeds {
      (start, opening) = @to_start()
      identical(log, Logbook { ..old log, start, opening })
    }

    if @opened != (log.start, log.opening) {
      fail Problem {
        message: "Another tab has changed the starting point, or Undo or a restore has. Yours wasn’t saved.",
      }
    }

    (log.start, log.opening) = @to_start()
  }
}
