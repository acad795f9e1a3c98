import ../rules/fixtures { finished, running }

fn draft(start: Str, breaks: [(Str, Str)], stop: Str) -> ShiftDraft {
  ShiftDraft { start, breaks: breaks.map(((from, to)) => BreakDraft { from, to }), stop }
}

fn complaint(times: ShiftDraft) -> Text {
  _ = times.to_shift() catch e { return e.message }
  ""
}

test "a day can be typed as it would be said" {
  expect draft("830", [("12:45", "1:15")], "5").to_shift() == finished([830, 1245, 1315, 1700])
  expect draft("8", [("12", "1"), ("10", "10:15")], "").to_shift()
    == running([800, 1000, 1015, 1200, 1300])
  expect draft("8", [("12", "")], "").to_shift() == running([800, 1200])
  expect draft(" ", [("", "")], "").to_shift() is none
}

test "times that make no sense are explained" {
  expect complaint(draft("", [], "17")) == "Type when you started."
  expect complaint(draft("8", [("12", "")], "17")) == "Type when the break from 12:00 ended."
  expect complaint(draft("8", [("", "13")], "17")) == "Type when the break began."
  expect complaint(draft("8", [("13", "12:30")], "")) == "A break can’t end before it begins."
  expect complaint(draft("18", [], "1:30")).starts_with("The stop is before the start.")
  expect complaint(draft("8", [("12", "13"), ("12:30", "14")], "")).ends_with("can’t overlap.")
  expect complaint(draft("8", [("12", "13")], "12:30")).ends_with("can’t overlap.")
}

test "a shift comes back from its fields unchanged" (
  start: Time,
  others: List<Time>,
  goes_home: Bool,
) {
  stamps = (others + [start]).sorted()
  saved = Shift { stamps, is_over: goes_home and stamps.size % 2 == 0 }
  expect ShiftDraft.of(saved).to_shift() == saved
}
