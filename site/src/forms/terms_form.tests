import ../rules/fixtures { full_time }

test "a contract comes back from its form unchanged" (any_contract: Contract) {
  expect TermsDraft.of(any_contract).to_contract() == any_contract
}

test "a bare number is hours of work, but minutes of break" {
  var draft = TermsDraft.of(full_time)
  draft.break_rules = [BreakRuleDraft {}, BreakRuleDraft { after: "6", minimum: "20" }]
  expect draft.to_contract().breaks.rules == [BreakRule { after: 360, minimum: 20 }]
  draft.break_rules[1].minimum = ""
  expect draft.to_contract() fails Problem { .. }
}

test "an empty limit is no limit, and a limit of zero carries nothing over" {
  draft = TermsDraft.of(full_time)
  expect TermsDraft { ..draft, carryover_limit: " " }.to_contract().carryover_limit is none
  expect TermsDraft { ..draft, carryover_limit: "0" }.to_contract().carryover_limit == 0
  expect TermsDraft { ..draft, carryover_limit: "-1" }.to_contract() fails Problem { .. }
}

test "a daily maximum is from 1h to 24h, or blank" {
  draft = TermsDraft.of(full_time)
  for (text, expected) in [
    (" ", none), ("1h", some(60)), ("10", some(600)), ("24:00", some(1440)),
  ] {
    expect TermsDraft { ..draft, daily_maximum: text }.to_contract().daily_maximum == expected
  }

  refused = each("0", "59m", "24:01", "10.30", "abc", "-10")
  expect TermsDraft { ..draft, daily_maximum: refused }.to_contract() fails Problem { .. }
}
