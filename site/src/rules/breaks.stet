// An employer's minimum breaks, and what is deducted when they aren't taken.
import json { Json }
import ./minutes { DayLength }

// Working for more than `after` minutes requires breaks that add up to `minimum`.
pub data BreakRule is Json { after: DayLength, minimum: DayLength }

// Some employers phase a deduction in, so that it takes only time worked beyond a rule's threshold.
pub data BreakPolicy is Json { rules: List<BreakRule> = [], is_phased: Bool = false }

// Returns the longest break that any rule asks for. The rules may be in any order.
pub fn BreakPolicy.required(self, worked: Size) -> DayLength {
  claim every rule in @rules {
    if worked > rule.after { result >= rule.minimum }
  }

  claim result == 0 or any rule in @rules { worked > rule.after and result == rule.minimum }

  var longest: DayLength = 0
  for rule in @rules {
    if worked > rule.after { longest = max(longest, rule.minimum) }
  }

  longest
}

// Returns the minutes that come off `worked`, when the day's breaks add up to `taken`.
pub fn BreakPolicy.deduction(self, worked: Size, taken: Size) -> DayLength {
  spec missing = max(0, @required(worked) - taken)
  claim if not @is_phased { result == min(missing, worked) }

  // A phased deduction is the least work that would have had to be a break, to keep every rule.
  claim if @is_phased {
    @is_kept(worked - result, taken + result)
      and every less in 0..result { not @is_kept(worked - less, taken + less) }
  }

  // Under either policy, a day that breaks a rule loses something, and no other day does.
  claim (result == 0) == @is_kept(worked, taken)

  // Nobody pays twice for a break that she took, or loses more time than she worked.
  claim result <= missing and result <= worked

  var largest: DayLength = 0
  for rule in @rules {
    if worked <= rule.after { continue }
    available = if @is_phased { worked - rule.after } else { worked }
    largest = max(largest, min(rule.minimum - taken, available))
  }

  largest
}

spec fn BreakPolicy.is_kept(self, worked: Int, taken: Int) -> Bool {
  every rule in @rules { worked <= rule.after or taken >= rule.minimum }
}

pub proof fn phased_work_never_earns_less(
  policy: BreakPolicy,
  shorter: Size,
  longer: Size,
  taken: Size,
) {
  require policy.is_phased and shorter <= longer

  claim shorter - policy.deduction(shorter, taken) <= longer - policy.deduction(longer, taken)
}

pub proof fn more_rest_never_deducts_more(
  policy: BreakPolicy,
  worked: Size,
  shorter: Size,
  longer: Size,
) {
  require shorter <= longer

  claim policy.deduction(worked, longer) <= policy.deduction(worked, shorter)
}
