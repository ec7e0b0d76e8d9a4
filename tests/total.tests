import stretches { Condition, Direction, NegativeAmount, Stretch, Stretches, Total }
import stretches { find, total_at_least, total_at_most }
import ./helpers { Amount, Budget }
import ./model { Short, every_list, expect_same_answers }

fn check_totals(amounts: [Int], limit: Int) {
  expect_same_answers(amounts, total_at_most(limit), :shrinking, part => part.sum(i128) <= limit)
  expect_same_answers(amounts, total_at_least(limit), :growing, part => part.sum(i128) >= limit)
}

test "the longest stretch within a budget, and the shortest to reach a target" {
  amounts = [4, 2, 0, 1, 7, 3]
  expect find(amounts, total_at_most(7)).longest() == Stretch { start: 0, end: 4 }
  expect find(amounts, total_at_least(8)).shortest() == Stretch { start: 3, end: 5 }
  expect find(amounts, total_at_least(18)).shortest() is none
}

fn reaches(found: Stretches) -> Text {
  from_each = List.filled_by(found.item_count(), start => found.reach(start))
  from_each.map(reach => if reach is some(stretch) { "{stretch}" } else { "none" }).join(", ")
}

test "a total has a reach from each start, unless no stretch from there qualifies" {
  amounts = [4, 2, 0, 1, 7, 3]
  within_budget = find(amounts, total_at_most(6))
  expect within_budget.count() == 10
  expect reaches(within_budget) == "0..3, 1..4, 2..4, 3..4, none, 5..6"

  on_target = find(amounts, total_at_least(8))
  expect on_target.count() == 9
  expect reaches(on_target) == "0..5, 1..5, 2..5, 3..5, 4..6, none"
}

test "small totals get the plain answers" {
  limit = each(-1..=5)
  for amounts in every_list([0, 1, 3], 5) { check_totals(amounts, limit) }
}

test "any totals get the plain answers" (amounts: Short<Amount>, limit: Int) {
  check_totals(amounts.map(amount => Int(amount)), limit)
}

test "a total may be too large for an Int" {
  huge = Int.max_value()
  check_totals([huge, 1, huge, huge, 0], each(huge, huge - 1, Int.min_value()))
}

test "the first negative amount is refused, even if the answer is settled before it" {
  condition = each(total_at_most(0), total_at_most(99), total_at_least(0), total_at_least(99))
  expect find([-1], condition) fails NegativeAmount { position: 0, amount: -1 }
  expect find([5, 0, 9, -2, -3], condition) fails NegativeAmount { position: 3, amount: -2 }
}

test "a total that my own condition gives every item names the position in my list" {
  condition = Budget { total: total_at_most(3) }
  expect find([2, 3, 2, -1], condition) fails NegativeAmount { position: 3, amount: -1 }
}

test "a total that my own condition gives only some items names the position among those" {
  condition = Budget { total: total_at_most(3), skipped: 2 }
  expect find([2, 3, 2, -1], condition) fails NegativeAmount { position: 1, amount: -1 }
}

// A user's own condition. It gives its total each leg of a trip, and empties it at a trip that has
// none.
data Trips { budget: Total }

Trips is Condition {
  fn direction(self) -> Direction { @budget.direction() }
  fn empty_window(edit self) { @budget.empty_window() }

  fn enter(edit self, legs: List<Int>) fails NegativeAmount {
    if legs.is_empty() { @budget.empty_window() }
    for leg in legs { @budget.enter(leg) }
  }

  fn leave(edit self, legs: List<Int>) {
    for leg in legs { @budget.leave(leg) }
  }

  fn holds(self) -> Bool { @budget.holds() }
}

test "a refusal's position counts each amount that my own condition gave since emptying its total" {
  trips: List<List<Int>> = [[1, 2], [], [3], [4, -1]]
  condition = Trips { budget: total_at_most(99) }
  expect find(trips[..1] + trips[2..], condition) fails NegativeAmount { position: 4, amount: -1 }
  expect find(trips, condition) fails NegativeAmount { position: 2, amount: -1 }
}

expect "{NegativeAmount { position: 3, amount: -2 }}"
  == "a total can't include the negative amount -2, at position 3"
