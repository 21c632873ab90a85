// What has been found out about a condition.

// A method adds to this as it goes, so that what it found outlasts the budget.
pub data Findings {
  // A snapshot in which the condition holds.
  witness: List<Int>? = none,
  // An ordering that never passes through the condition.
  avoiding: List<Int>? = none,
}
