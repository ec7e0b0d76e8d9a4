import stretches { Stretch, find, spread_at_least, spread_at_most }
import ./model { Short, every_list, expect_same_answers, spread_of }

fn check_spreads(values: [Int], limit: Int) {
  expect_same_answers(values, spread_at_most(limit), :shrinking, part => spread_of(part) <= limit)
  expect_same_answers(values, spread_at_least(limit), :growing, part => spread_of(part) >= limit)
}

test "the longest steady spell, and the quickest swing" {
  degrees = [-3, -1, -2, -1, 4, 5, 9]
  expect find(degrees, spread_at_most(2)).longest() == Stretch { start: 0, end: 4 }
  expect find(degrees, spread_at_least(6)).shortest() == Stretch { start: 2, end: 5 }
}

test "small spreads get the plain answers" {
  limit = each(-1..=4)
  for values in every_list([-1, 0, 2], 5) { check_spreads(values, limit) }
}

test "any spreads get the plain answers" (values: Short<Int>, limit: Int) {
  check_spreads(values, limit)
}

test "a spread may be too large for an Int" {
  highest = Int.max_value()
  lowest = Int.min_value()
  check_spreads([highest, 0, lowest, -1, highest, lowest], each(highest, highest - 1, 0, lowest))
}

test "a spread of no readings is 0, whether it's new, they've left or it's been emptied" {
  (new, verdict) = each(
    (spread_at_most(0), true),
    (spread_at_least(0), true),
    (spread_at_most(-1), false),
    (spread_at_least(1), false),
  )

  var condition = new
  expect condition.holds() == verdict

  for reading in [20, 30] { condition.enter(reading) }
  for reading in [20, 30] { condition.leave(reading) }
  expect condition.holds() == verdict

  for reading in [20, 30] { condition.enter(reading) }
  condition.empty_window()
  expect condition.holds() == verdict
}
