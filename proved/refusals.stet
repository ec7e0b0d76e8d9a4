// A `NegativeAmount` names the first negative amount and its position, even if the total is inside
// another condition or has been used before.

part of proved

spec fn names_the_first(problem: NegativeAmount, amounts: [Int]) -> Bool {
  amounts.get(problem.position) == problem.amount
    and problem.amount < 0
    and every at in 0..problem.position { amounts[at] >= 0 }
}

pub fn refusal_by_total(amounts: [Int], condition: Total) -> Stretches {
  claim fails == amounts.any(amount => amount < 0)
  claim if fails NegativeAmount(problem) { names_the_first(problem, amounts) }

  find(amounts, condition)
}

pub fn refusal_by_second(amounts: [Int], condition: Combined<Distinct<Int>, Total>) -> Stretches {
  claim if condition.is_specified() { fails == amounts.any(amount => amount < 0) }
  claim if condition.is_specified() and fails NegativeAmount(problem) {
    names_the_first(problem, amounts)
  }

  find(amounts, condition)
}

pub type Nested = Combined<Combined<Total, Distinct<Int>>, Combined<Spread, AllDistinct<Int>>>

pub fn refusal_by_nested(amounts: [Int], condition: Nested) -> Stretches {
  claim if condition.is_specified() { fails == amounts.any(amount => amount < 0) }
  claim if condition.is_specified() and fails NegativeAmount(problem) {
    names_the_first(problem, amounts)
  }

  find(amounts, condition)
}

pub type DeepTotal = Combined<Required<Int>, Combined<Spread, Total>>

pub fn refusal_by_deep(amounts: [Int], condition: DeepTotal) -> Stretches {
  claim if condition.is_specified() { fails == amounts.any(amount => amount < 0) }
  claim if condition.is_specified() and fails NegativeAmount(problem) {
    names_the_first(problem, amounts)
  }

  find(amounts, condition)
}

// Those claims ask that a combined condition is specified. These show that real ones are.
pub fn build_pair(kinds: Distinct<Int>, total: Total) -> Combined<Distinct<Int>, Total> {
  claim if succeeds { result.is_specified() }

  stretches.both(kinds, total)
}

pub fn build_nested(
  total: Total,
  kinds: Distinct<Int>,
  spread: Spread,
  no_repeats: AllDistinct<Int>,
) -> Nested {
  claim if succeeds { result.is_specified() }

  stretches.both(stretches.either(total, kinds), stretches.both(spread, no_repeats))
}

pub fn build_deep(required: Required<Int>, spread: Spread, total: Total) -> DeepTotal {
  claim if succeeds { result.is_specified() }

  stretches.either(required, stretches.both(spread, total))
}

pub fn refusal_by_field(deliveries: [Delivery], limit: Int) -> Stretches {
  claim fails == deliveries.any(delivery => delivery.kilos < 0)
  claim if fails NegativeAmount(problem) { names_the_first(problem, deliveries.map(kilos)) }

  find(deliveries, at_most_kilos(limit))
}
