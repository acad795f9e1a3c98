import ../rules/fixtures { running }

fn typing(start: Str, accounted_for: Shift?) -> TodayDraft {
  TodayDraft { times: ShiftDraft { start }, accounted_for }
}

test "the fields are tidied if they hold the saved times, and otherwise replaced" {
  (start, followed) = each(
    ("9", Followed.tidied),
    ("8", Followed.replaced),
    ("7", Followed.typing_lost),
    ("8:", Followed.typing_lost),
    ("", Followed.typing_lost),
  )
  var draft = typing(start, running([800]))
  expect draft.follow(running([900])) == followed
  expect draft == typing("09:00", running([900]))
}

test "times that can't be read aren't taken for a day with none" {
  var draft = typing("soon", none)
  expect draft.follow(none) == :typing_lost and draft == TodayDraft {}
}
