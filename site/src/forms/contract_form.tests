import ../rules/fixtures { april, full_time, full_time_from, march, part_time }

test "a contract comes back from its form unchanged" (any_contract: Contract) {
  expect ContractDraft.of(any_contract).to_contract() == any_contract
}

test "a bare number is hours of work, but minutes of break" {
  var draft = ContractDraft.of(full_time)
  draft.break_rules = [BreakRuleDraft {}, BreakRuleDraft { after: "6", minimum: "20" }]
  expect draft.to_contract().breaks.rules == [BreakRule { after: 360, minimum: 20 }]
  draft.break_rules[1].minimum = ""
  expect draft.to_contract() fails Problem { .. }
}

test "an empty limit is no limit, and a limit of zero carries nothing over" {
  draft = ContractDraft.of(full_time)
  expect ContractDraft { ..draft, carryover_limit: " " }.to_contract().carryover_limit is none
  expect ContractDraft { ..draft, carryover_limit: "0" }.to_contract().carryover_limit == 0
  expect ContractDraft { ..draft, carryover_limit: "-1" }.to_contract() fails Problem { .. }
}

test "a daily maximum is from 1h to 24h, or blank" {
  draft = ContractDraft.of(full_time)
  for (text, expected) in [
    (" ", none), ("1h", some(60)), ("10", some(600)), ("24:00", some(1440)),
  ] {
    expect ContractDraft { ..draft, daily_maximum: text }.to_contract().daily_maximum == expected
  }

  refused = each("0", "59m", "24:01", "10.30", "abc", "-10")
  expect ContractDraft { ..draft, daily_maximum: refused }.to_contract() fails Problem { .. }
}

test "moving a change rewrites only the days between its two dates" {
  var log = full_time_from(march(1))
  var draft = ContractDraft.of(part_time)
  for weekday in 0..7 { draft.edited.add(:hours(weekday)) }
  draft.edited.add(:carryover_limit)
  mondays = [march(1), march(8), march(15), march(22)]
  draft.save(edit log, :new, march(15))
  expect mondays.map(date => log.owed_on(date)) == [480, 480, 360, 360]
  draft.save(edit log, :change(march(15)), march(8))
  expect mondays.map(date => log.owed_on(date)) == [480, 360, 360, 360]
  draft.save(edit log, :change(march(8)), march(22))
  expect mondays.map(date => log.owed_on(date)) == [480, 480, 480, 360]
}

test "a change needs a date that no other change has" {
  var log = full_time_from(march(1))
  log.change_contract(march(15), part_time)
  log.change_contract(april(1), full_time)
  draft = ContractDraft.of(full_time)
  expect draft.save(edit log, :new, none) fails Problem { .. }
  expect draft.save(edit log, :change(april(1)), march(15)) fails Problem { .. }
  expect log.contract_changes.size == 2 and log.owed_on(march(15)) == 360
  ContractDraft { ..draft, opened: part_time }.save(edit log, :change(march(15)), march(15))
  expect log.contract_changes.size == 2 and log.owed_on(march(15)) == 480
}
