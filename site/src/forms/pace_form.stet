// Her usual extra and her notice, as they stand in their form.
import ../rules/logbook { Extra, Logbook, Notice, Preferences }
import ../rules/minutes
import ./draft { Draft, SettingsDraft }
import ./typed { Problem }

// `opened` is what the fields began with.
pub data PaceDraft { opened: Preferences, extra: Text, notice: Text }

pub fn PaceDraft.of(opened: Preferences) -> PaceDraft {
  PaceDraft {
    opened,
    extra: opened.extra.map(extra => minutes.length(extra)) else "",
    notice: "{opened.notice}",
  }
}

pub fn PaceDraft.to_preferences(self) -> Preferences fails Problem {
  Preferences { extra: read_extra(@extra), notice: read_notice(@notice) }
}

fn read_extra(text: Str) -> Extra? {
  if text.is_blank() { return none }
  if typed.amount(text) is some(amount) and Extra.of(amount) is some(extra) { return extra }
  fail Problem { message: "Type your usual extra like 30m, from 0h to 4h, or leave it empty." }
}

fn read_notice(text: Str) -> Notice {
  if text.trim().to_int() is some(days) and Notice.of(days) is some(notice) { return notice }
  fail Problem { message: "Type your notice as a whole number of days, from 0 to 21." }
}

pub PaceDraft is Draft, SettingsDraft {
  fn check_fields(self) fails Problem { _ = @to_preferences() }

  fn save(self, edit log: Logbook) fails Problem {
    claim succeeds == (@opened == old log.preferences and @to_preferences() returns _)
    claim if fails { identical(log, old log) }
    claim if succeeds {
      identical(log, Logbook { ..old log, preferences: @to_preferences() })
    }

    if log.preferences != @opened {
      fail Problem {
        message: "Another tab has changed your extra or notice, or Undo or a restore has. Yours weren’t saved.",
      }
    }

    log.preferences = @to_preferences()
  }
}
