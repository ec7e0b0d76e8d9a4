// Tests of `find_first`. Every test that calls `expect_same_answers` checks its answer too.

import stretches { Condition, Direction, NegativeAmount, Stretch, both, either, find_first }
import stretches { contains_all, distinct_at_most, spread_at_least, spread_at_most }
import stretches { total_at_least, total_at_most }
import ./helpers { Budget, Digit, doubled }
import ./model { Short }

test "the first complete set of parts isn't the shortest" {
  parts: List<Text> = ["wheel", "wheel", "frame", "wheel", "bolt", "saddle", "frame", "wheel"]
  has_every_part = contains_all<Text>(["frame", "wheel", "saddle"])
  expect find_first(parts, has_every_part) == Stretch { start: 2, end: 6 }
}

test "the first period with few faults isn't the longest" {
  faults: List<Text> = ["jam", "leak", "jam", "heat", "heat", "belt", "heat", "belt"]
  expect find_first(faults, distinct_at_most<Text>(2)) == Stretch { start: 0, end: 3 }
  expect find_first(faults, distinct_at_most<Text>(4)) == Stretch { start: 0, end: 8 }
}

test "the first stretch within a budget skips the amounts that are over it" {
  amounts = [9, 12, 3, 4, 1, 5, 2]
  expect find_first(amounts, total_at_most(8)) == Stretch { start: 2, end: 5 }
  expect find_first(amounts, total_at_most(0)) is none
}

test "the first stretch to reach a target starts as late as it can" {
  amounts = [0, 0, 2, 3, 0, 7]
  expect find_first(amounts, total_at_least(5)) == Stretch { start: 2, end: 4 }
  expect find_first(amounts, total_at_least(12)) == Stretch { start: 2, end: 6 }
  expect find_first(amounts, total_at_least(0)) == Stretch { start: 0, end: 1 }
  expect find_first(amounts, total_at_least(13)) is none
  expect find_first(List<Int>(), total_at_least(each(0, 13))) is none
}

test "the first swing, and the first steady spell" {
  readings = [20, 21, 19, 26, 10]
  expect find_first(readings, spread_at_least(6)) == Stretch { start: 2, end: 4 }
  expect find_first(readings, spread_at_most(2)) == Stretch { start: 0, end: 3 }
}

data Delivery { part: Text, kilos: Int }

fn part_name(delivery: Delivery) -> Text { delivery.part }
fn kilos(delivery: Delivery) -> Int { delivery.kilos }

test "the first run with both parts and 100 kg, or with either" {
  deliveries = [
    Delivery { part: "frame", kilos: 50 },
    Delivery { part: "wheel", kilos: 20 },
    Delivery { part: "wheel", kilos: 25 },
    Delivery { part: "frame", kilos: 80 },
  ]

  has_parts = contains_all<Text>(["frame", "wheel"]).of(part_name)
  is_heavy = total_at_least(100).of(kilos)
  expect find_first(deliveries, both(has_parts, is_heavy)) == Stretch { start: 2, end: 4 }
  expect find_first(deliveries, either(has_parts, is_heavy)) == Stretch { start: 0, end: 2 }
}

// A user's own condition. It panics at a weight of 0, to show that the search got that far.
data OneHeavy { heavy: Int = 0 }

OneHeavy is Condition {
  fn direction(self) -> Direction { :shrinking }
  fn empty_window(edit self) { @heavy = 0 }

  fn enter(edit self, weight: Int) {
    if weight == 0 { panic("the search went too far") }
    if weight >= 50 { @heavy += 1 }
  }

  fn leave(edit self, weight: Int) {
    if weight >= 50 { @heavy -= 1 }
  }

  fn holds(self) -> Bool { @heavy <= 1 }
}

test "the first run with at most one heavy delivery" {
  expect find_first([80, 20, 25, 75, 10, 10, 10], OneHeavy {}) == Stretch { start: 0, end: 3 }
}

test "find_first stops at the item that settles the answer" {
  weights = [80, 20, 75, 0]
  expect find_first(weights, OneHeavy {}) == Stretch { start: 0, end: 2 }

  nested = both(spread_at_most(999), OneHeavy {}.of(doubled))
  expect find_first(weights, nested) == Stretch { start: 0, end: 2 }
}

test "find_first stops moving the window beside a total, if no later amount is negative" {
  condition = both(total_at_most(999).of(doubled), OneHeavy {})
  expect find_first([80, 20, 75, 0], condition) == Stretch { start: 0, end: 2 }
}

fn weighed(weight: Int) -> Int {
  if weight == 0 { panic("the field was read too far") }
  weight
}

test "find_first skims no field of a condition that can't refuse an item, even beside a total" {
  condition = both(spread_at_most(10).of(weighed), total_at_most(999))
  expect find_first([20, 25, 80, 0], condition) == Stretch { start: 0, end: 2 }
}

test "a negative amount is refused, even after the first stretch" {
  // With the -9, all three fit, so 0..1 would be wrong.
  expect find_first([5, 9, -9], total_at_most(8)) fails NegativeAmount { position: 2, amount: -9 }

  condition = each(total_at_most(0), total_at_most(5), total_at_least(0), total_at_least(99))
  expect find_first([-1], condition) fails NegativeAmount { position: 0, amount: -1 }
  expect find_first([5, 0, 9, 1, -2, -3], condition) fails NegativeAmount {
    position: 4,
    amount: -2,
  }
}

test "find_first names the first negative amount, wherever the total is" (
  before: Short<Digit>,
  after: Short<Int>,
  limit: Digit,
) {
  amounts = before.map(Int) + [-7] + after
  expected = NegativeAmount { position: before.size, amount: -7 }
  total = total_at_least(limit)
  spread = spread_at_least(limit)
  expect find_first(amounts, either(total, spread)) fails NegativeAmount(a) and a == expected
  expect find_first(amounts, either(spread, both(spread, total))) fails NegativeAmount(b)
    and b == expected

  expect find_first(amounts, Budget { total }) fails NegativeAmount(c) and c == expected
  expect find_first(amounts, either(spread, Budget { total })) fails NegativeAmount(d)
    and d == expected

  deliveries = amounts.map(amount => Delivery { part: "wheel", kilos: amount })
  expect find_first(deliveries, total.of(kilos)) fails NegativeAmount(e) and e == expected
}

fn headroom(amount: Int) -> Int { 9 - amount }

test "of two totals' refusals, find_first names the earlier in the list" {
  condition = both(total_at_least(0), total_at_least(0).of(headroom))
  expect find_first([1, 1, 12, -1], condition) fails NegativeAmount { position: 2, amount: -3 }
  expect find_first([1, 1, -1, 12], condition) fails NegativeAmount { position: 2, amount: -1 }
}

// A user's own condition, whose refusal depends on what's in its window.
data SameDay { days: Deque<Int> = Deque() }
data OutOfOrder { day: Int }

SameDay is Condition {
  fn direction(self) -> Direction { :shrinking }
  fn empty_window(edit self) { @days = Deque() }

  fn enter(edit self, day: Int) fails OutOfOrder {
    if @days.last() is some(last) and day < last { fail OutOfOrder { day } }
    @days.push_back(day)
  }

  fn leave(edit self, _day: Int) { @days.pop_front() }
  fn holds(self) -> Bool { @days.first() == @days.last() }
}

test "in find_first, my own condition refuses what it would in the whole search" {
  expect find_first([1, 1, 2, 3, 3], SameDay {}) == Stretch { start: 0, end: 2 }
  expect find_first([1, 1, 2, 3, 2], SameDay {}) fails OutOfOrder { day: 2 }
}
