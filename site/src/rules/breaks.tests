const rules: List<BreakRule> = [
  BreakRule { after: 540, minimum: 45 },
  BreakRule { after: 360, minimum: 30 },
]

test "a break is required only beyond a rule's threshold" {
  policy = BreakPolicy { rules }
  expect [policy.required(360), policy.required(361)] == [0, 30]
  expect [policy.required(540), policy.required(541)] == [30, 45]
  expect BreakPolicy {}.required(700) == 0
}

test "only the missing part of a break is deducted" {
  policy = BreakPolicy { rules }
  expect policy.deduction(480, 0) == 30
  expect policy.deduction(480, 20) == 10
  expect policy.deduction(480, 60) == 0
  expect policy.deduction(570, 30) == 15
  expect policy.deduction(370, 0) == 30
}

test "a phased deduction stops at the threshold" {
  policy = BreakPolicy { rules, is_phased: true }
  expect policy.deduction(370, 0) == 10
  expect policy.deduction(480, 20) == 10
  expect policy.deduction(560, 0) == 30
  expect policy.deduction(580, 0) == 40
}

test "with a phased deduction, working longer never earns less" (
  any_rules: List<BreakRule>,
  worked: DayLength,
  taken: u8,
) {
  policy = BreakPolicy { rules: any_rules, is_phased: true }
  expect policy.deduction(worked + 1, taken) <= policy.deduction(worked, taken) + 1
}
