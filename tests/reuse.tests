// `enter` and `leave` are public, so a condition may have been used before a search gets it.

import stretches { Condition, NegativeAmount, both, either, find }
import ./helpers { UpToFive, doubled }
import ./model { Short }

// The first `gone` of the earlier items leave again, and the rest stay in the window.
fn expect_use_is_forgotten<C: Copy + Condition of Int>(
  condition: C,
  earlier: [Int],
  gone: Size,
  items: [Int],
) fails C.Failure {
  var used = copy condition
  for item in earlier { used.enter(item) }
  for item in earlier.first_items(gone) { used.leave(item) }

  found = find(items, used)
  expected = find(items, condition)
  for start in 0..items.size { expect found.reach(start) == expected.reach(start) }
  expect stretches.find_first(items, used) == expected.tightest().first()
}

test "a search doesn't count an item that entered before it" {
  var condition = stretches.total_at_most(5)
  condition.enter(4)
  expect "{find([1, 1, 1, 1], condition).tightest()}" == "[0..4]"
  expect find([1, -1], condition) fails NegativeAmount { position: 1, amount: -1 }
}

test "a search doesn't count an earlier item that half of a pair took, and the other refused" {
  var condition = both(stretches.spread_at_most(1), stretches.total_at_most(9))
  expect condition.enter(-5) fails NegativeAmount { position: 0, amount: -5 }
  expect "{find([1, 1, 1, 1], condition).tightest()}" == "[0..4]"
}

test "a used condition gets a new one's answers" (
  drawn_earlier: Short<UpToFive>,
  gone: UpToFive,
  drawn_items: Short<UpToFive>,
  limit: UpToFive,
) {
  earlier = drawn_earlier.map(Int)
  items = drawn_items.map(Int)
  total = stretches.total_at_most(3 * limit)
  spread = stretches.spread_at_most(limit)
  distinct = stretches.distinct_at_most<Int>(limit)
  expect_use_is_forgotten(total, earlier, gone, items)
  expect_use_is_forgotten(spread, earlier, gone, items)
  expect_use_is_forgotten(distinct, earlier, gone, items)
  expect_use_is_forgotten(stretches.all_distinct<Int>(), earlier, gone, items)
  expect_use_is_forgotten(stretches.contains_all<Int>([0, 1, limit]), earlier, gone, items)
  expect_use_is_forgotten(both(total.of(doubled), either(spread, distinct)), earlier, gone, items)
}
