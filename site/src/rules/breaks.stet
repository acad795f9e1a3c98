// An employer's minimum breaks, and what is deducted when they aren't taken.
import json { Json }
import ./minutes { DayLength }

// Working for more than `after` minutes requires breaks that add up to `minimum`.
pub data BreakRule is Json { after: DayLength, minimum: DayLength }

// Some employers phase a deduction in, so that it takes only time worked beyond a rule's threshold.
pub data BreakPolicy is Json { rules: List<BreakRule> = [], is_phased: Bool = false }

// Returns the longest break that any rule asks for. The rules may be in any order.
pub fn BreakPolicy.required(self, worked: Size) -> DayLength {
  claim every rule in @rules {
    if worked > rule.after { result >= rule.minimum }
  }

  claim result == 0 or any rule in @rules { worked > rule.after and result == rule.minimum }

  var longest: DayLength = 0
  for rule in @rules {
    if worked > rule.after { longest = max(longest, rule.minimum) }
  }

  longest
}

// Returns the minutes that come off `worked`, when the day's breaks add up to `taken`.
pub fn BreakPolicy.deduction(self, worked: Size, taken: Size) -> DayLength {
  spec missing = max(0, @required(worked) - taken)
  claim if not @is_phased { result == min(missing, worked) }

  // Nobody pays twice for a break that she took, or loses more time than she worked.
  claim result <= missing and result <= worked

  var largest: DayLength = 0
  for rule in @rules {
    if worked <= rule.after { continue }
    available = if @is_phased { worked - rule.after } else { worked }
    largest = max(largest, min(rule.minimum - taken, available))
  }

  largest
}
