// A `NegativeAmount` names the first negative amount and its position, even if the total is inside
// another condition or has been used before.

part of proved

spec fn names_the_first(problem: NegativeAmount, amounts: [Int]) -> Bool {
  amounts.get(problem.position) == problem.amount
    and problem.amount < 0
    and every at in 0..problem.position { amounts[at] >= 0 }
}

pub fn find_names_negative_for_total(amounts: [Int], condition: Total) -> Stretches {
  claim fails == amounts.any(amount => amount < 0)
  claim if fails NegativeAmount(problem) { names_the_first(problem, amounts) }

  find(amounts, condition)
}

pub fn find_names_negative_for_pair(
  amounts: [Int],
  condition: Combined<Distinct<Int>, Total>,
) -> Stretches {
  claim if condition.is_specified() { fails == amounts.any(amount => amount < 0) }
  claim if condition.is_specified() and fails NegativeAmount(problem) {
    names_the_first(problem, amounts)
  }

  find(amounts, condition)
}

pub fn find_names_negative_for_nested(amounts: [Int], condition: Nested) -> Stretches {
  claim if condition.is_specified() { fails == amounts.any(amount => amount < 0) }
  claim if condition.is_specified() and fails NegativeAmount(problem) {
    names_the_first(problem, amounts)
  }

  find(amounts, condition)
}

pub fn find_names_negative_for_deep_total(amounts: [Int], condition: DeepTotal) -> Stretches {
  claim if condition.is_specified() { fails == amounts.any(amount => amount < 0) }
  claim if condition.is_specified() and fails NegativeAmount(problem) {
    names_the_first(problem, amounts)
  }

  find(amounts, condition)
}

pub fn find_names_negative_for_total_of_field(deliveries: [Delivery], limit: Int) -> Stretches {
  claim fails == deliveries.any(delivery => delivery.kilos < 0)
  claim if fails NegativeAmount(problem) { names_the_first(problem, deliveries.map(kilos)) }

  find(deliveries, at_most_kilos(limit))
}

pub fn find_first_names_negative_for_total_at_most(amounts: [Int], limit: Int) -> Stretch? {
  claim fails == amounts.any(amount => amount < 0)
  claim if fails NegativeAmount(problem) { names_the_first(problem, amounts) }

  find_first(amounts, stretches.total_at_most(limit))
}

pub fn find_first_names_negative_for_deep_total(amounts: [Int], condition: DeepTotal) -> Stretch? {
  claim if condition.is_specified() { fails == amounts.any(amount => amount < 0) }
  claim if condition.is_specified() and fails NegativeAmount(problem) {
    names_the_first(problem, amounts)
  }

  find_first(amounts, condition)
}

pub fn find_first_names_negative_for_total_of_field(
  deliveries: [Delivery],
  limit: Int,
) -> Stretch? {
  claim fails == deliveries.any(delivery => delivery.kilos < 0)
  claim if fails NegativeAmount(problem) { names_the_first(problem, deliveries.map(kilos)) }

  find_first(deliveries, at_most_kilos(limit))
}
