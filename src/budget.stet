// The two budgets, and how + and - change them.

// How many positions may be explored to judge one step, or how many regions to check a level.
pub type Budget = Int where it >= 1

// The limit is as far as + goes. The option can set more.
pub table BudgetKind | usual: Budget | limit: Budget | option: Str {
  walking            | 200_000       | 12_800_000    | "--budget"
  check              | 2_000_000     | 8_000_000     | "--check-budget"
}

pub type Adjustment = double | halve

// Returns none if doubling would go above the limit.
pub fn BudgetKind.adjusted(self, budget: Budget, adjustment: Adjustment) -> Budget? {
  match adjustment {
    :double => if budget <= @limit / 2 { 2 * budget } else { none }
    :halve => budget.ceil_div(2)
  }
}
