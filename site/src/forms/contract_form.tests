import ../rules/fixtures { full_time }

test "a contract comes back from its form unchanged" (any_contract: Contract) {
  expect ContractDraft.of(any_contract).to_contract() == any_contract
}

test "a bare number is hours of work, but minutes of break" {
  var draft = ContractDraft.of(full_time)
  draft.break_rules = [BreakRuleDraft {}, BreakRuleDraft { after: "6", minimum: "20" }]
  expect draft.to_contract().breaks.rules == [BreakRule { after: 360, minimum: 20 }]
  draft.break_rules[1].minimum = ""
  expect draft.to_contract() fails Problem { .. }
}

test "an empty limit is no limit, and a limit of zero carries nothing over" {
  draft = ContractDraft.of(full_time)
  expect ContractDraft { ..draft, carryover_limit: " " }.to_contract().carryover_limit is none
  expect ContractDraft { ..draft, carryover_limit: "0" }.to_contract().carryover_limit == 0
  expect ContractDraft { ..draft, carryover_limit: "-1" }.to_contract() fails Problem { .. }
}
