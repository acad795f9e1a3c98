fn read(extra: Str, notice: Str) -> Preferences {
  PaceDraft { opened: Preferences {}, extra, notice }.to_preferences()
}

test read {
  " ", "1"     => Preferences { extra: none, notice: 1 }
  "0", "0"     => Preferences { extra: 0, notice: 0 }
  "30m", " 7 " => Preferences { extra: 30, notice: 7 }
  "4:00", "21" => Preferences { extra: 240, notice: 21 }
}

test "other values are refused" {
  expect read(each("4:01", "0.30", "-1m", "30", "lots"), "1") fails Problem { .. }
  expect read("", each("22", "-1", "1.5", "", "a week")) fails Problem { .. }
}

test "what the form shows reads back the same" (preferences: Preferences) {
  expect PaceDraft.of(preferences).to_preferences() == preferences
}
