import ../rules/fixtures { finished, running }

fn draft(start: Str, breaks: [(Str, Str)], stop: Str) -> ShiftDraft {
  ShiftDraft { start, breaks: breaks.map(((from, to)) => BreakDraft { from, to }), stop }
}

fn complaint(times: ShiftDraft) -> Text {
  _ = times.to_shift() catch e { return e.message }
  ""
}

test "a day can be typed as it would be said" {
  expect draft("830", [("12:45", "1:15")], "5").to_shift() == finished([830, 1245, 1315, 1700])
  expect draft("8", [("12", "1"), ("10", "10:15")], "").to_shift()
    == running([800, 1000, 1015, 1200, 1300])
  expect draft("8", [("12", "")], "").to_shift() == running([800, 1200])
  expect draft(" ", [("", "")], "").to_shift() is none
}

test "tidying leaves each time in its field, and each empty row in its place" {
  expect draft("830", [(" ", ""), ("2", "2.15"), ("10", "1015")], "5pm").tidied()
    == draft("08:30", [("", ""), ("14:00", "14:15"), ("10:00", "10:15")], "17:00")
}

test "times that make no sense are explained" {
  expect complaint(draft("", [], "17")) == "Type when you started."
  expect complaint(draft("8", [("12", "")], "17")) == "Type when the break from 12:00 ended."
  expect complaint(draft("8", [("", "13")], "17")) == "Type when the break began."
  expect complaint(draft("8", [("13", "12:30")], "")) == "A break can’t end before it begins."
  expect complaint(draft("18", [], "1:30")).starts_with("The stop is before the start.")
  expect complaint(draft("8", [("12", "13"), ("12:30", "14")], "")).ends_with("can’t overlap.")
  expect complaint(draft("8", [("12", "13")], "12:30")) == "A break ends after the stop at 12:30."
}

test "a shift comes back from its fields unchanged" (
  start: Time,
  others: List<Time>,
  goes_home: Bool,
) {
  stamps = (others + [start]).sorted()
  saved = Shift { stamps, is_over: goes_home and stamps.size % 2 == 0 }
  expect ShiftDraft.of(saved).to_shift() == saved
}

type Daytime = Int where 0 <= it < minutes.per_day

// `meant` has the start, a break and the stop, in order or not.
fn expect_as_meant(meant: [Time], texts: [Text]) {
  times = draft(texts[0], [(texts[1], texts[2])], texts[3])
  if meant == meant.sorted() {
    expect times.tidied().to_shift() == times.to_shift()
    expect times.to_shift() == Shift { stamps: meant, is_over: true }
  } else {
    expect times.to_shift() fails Problem { .. }
  }
}

test "times that are written in full are saved as they stand, or refused" (picks: [Daytime; 4]) {
  meant = picks.map(pick => Time(pick))
  expect_as_meant(meant, meant.map(time => minutes.clock(time)))
}

test "times on a twelve-hour face are saved as she meant them, or refused" (
  start: Daytime,
  picks: [Daytime; 3],
) {
  // A face can show any time in the twelve hours from the start, as far as midnight.
  reach = min(12 * 60, minutes.per_day - start)
  later = picks.map(pick => Time(start + pick % reach))
  faces = later.map(time => {
    hour = if time >= 13 * 60 { time / 60 - 12 } else { time / 60 }
    "{hour}.{(time % 60).zero_pad(2)}"
  })

  expect_as_meant([Time(start)] + later, [minutes.clock(start)] + faces)
}
