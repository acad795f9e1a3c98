import ../rules/fixtures { march }

test "the opening balance may be a surplus, a deficit or left empty" {
  (opening, expected) = each(("+3:20", 200), ("-45m", -45), (" ", 0))
  (start, balance) = StartDraft { start: march(3), opening }.to_start()
  expect start == march(3) and balance == expected
}

test "a balance that can't be read is refused, and not taken for zero" {
  expect StartDraft { start: march(3), opening: "lots" }.to_start() fails Problem { .. }
}

test "the start has to be a day in this century" {
  expect StartDraft { start: none }.to_start() fails Problem { .. }
  expect StartDraft {
    start: Date { ..march(3), year: each(1999, 2100) },
  }.to_start() fails Problem { .. }

  expect StartDraft { start: Date { ..march(3), year: each(2000, 2099) } }.to_start() succeeds
}

test "a balance with a space for its colon is hours and minutes" {
  expect StartDraft { start: march(3), opening: "3 20" }.to_start().1 == 200
}
