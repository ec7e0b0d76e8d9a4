import stretches { Ranking, Stretch, Stretches, contains_all, distinct_at_most, find }
import ./helpers { Amount }
import ./model { Short, every_passing, expect_same_best }

fn with_few_keys(keys: Str, limit: Int) -> Stretches {
  find(keys.words().map(key => Text(key)), distinct_at_most<Text>(limit))
}

fn with_all_keys(keys: Str, wanted: [Text]) -> Stretches {
  find(keys.words().map(key => Text(key)), contains_all(wanted))
}

test "one search has a different longest stretch by items and by time" {
  found = with_few_keys("jam leak jam leak heat belt heat", 2)
  expect found.by_items().longest() == Stretch { start: 0, end: 4 }
  expect found.by_items().length(Stretch { start: 0, end: 4 }) == 4

  by_time = found.by_time([0, 1, 2, 3, 10, 50, 90])
  expect by_time.longest() == Stretch { start: 4, end: 7 }
  expect by_time.shortest() == Stretch { start: 0, end: 1 }
  expect by_time.length(Stretch { start: 4, end: 7 }) == 80
  expect by_time.length(Stretch { start: 0, end: 1 }) == 0
}

test "the cheapest run isn't the one with the fewest deliveries" {
  found = with_all_keys("frame wheel bolt bolt frame wheel", ["frame", "wheel"])
  by_cost = found.by_cost([90, 5, 1, 1, 8, 70])
  expect by_cost.shortest() == Stretch { start: 1, end: 5 }
  expect by_cost.longest() == Stretch { start: 0, end: 6 }
  expect by_cost.length(Stretch { start: 0, end: 6 }) == 175
}

test "a tie for the longest goes to the earlier start, and then to more items" {
  by_time = with_few_keys("a a a b b", 1).by_time([-5, 0, 0, 7, 12])
  for (start, end) in [(0, 2), (0, 3), (3, 5)] {
    expect by_time.length(Stretch { start, end }) == 5
  }

  expect by_time.longest() == Stretch { start: 0, end: 3 }
}

test "the shortest stretch by cost needn't be one of the tightest" {
  found = with_all_keys("x a b y", ["a", "b"])
  by_cost = found.by_cost([0, 2, 3, 0])
  expect found.count() == 4 and by_cost.length(Stretch { start: each(0, 1), end: each(3, 4) }) == 5
  expect by_cost.shortest() == Stretch { start: 0, end: 3 }
  expect by_cost.longest() == Stretch { start: 0, end: 4 }
  expect "{found.tightest()}" == "[1..3]"
}

test "a length may be too large for an Int" {
  found = with_few_keys("a a a", 1)
  whole = Stretch { start: 0, end: 3 }
  by_time = found.by_time([Int.min_value(), 0, Int.max_value()])
  expect by_time.longest() == whole and "{by_time.length(whole)}" == "18446744073709551615"
  by_cost = found.by_cost([Int.max_value(); 3])
  expect by_cost.longest() == whole and "{by_cost.length(whole)}" == "27670116110564327421"
}

data Record { amount: u8, time: Int, cost: Amount }

test "times and costs of any size get the plain rankings" (records: Short<Record>, limit: u8) {
  amounts = records.map(record => Int(record.amount) % 100)
  times = records.map(record => record.time).sorted()
  costs = records.map(record => Int(record.cost))
  searches = [
    (stretches.total_at_most(limit), every_passing(amounts, part => part.sum() <= limit)),
    (stretches.total_at_least(limit), every_passing(amounts, part => part.sum() >= limit)),
  ]

  for (condition, passing) in searches {
    found = find(amounts, condition)
    expect_same_best(found.by_time(times), passing, it => i128(times[it.end - 1]) - times[it.start])
    expect_same_best(found.by_cost(costs), passing, it => costs[it.start..it.end].sum(i128))
  }
}

test "a ranking has no best stretch if none qualifies" {
  by_time = each(
    with_all_keys("a a a a", ["b"]).by_time([1, 2, 3, 4]),
    with_all_keys("", ["b"]).by_time([]),
  )

  expect by_time.longest() is none and by_time.shortest() is none
  expect by_time.longest_few(5).is_empty() and by_time.shortest_few(5).is_empty()
}

fn describe(ranking: Ranking, few: [Stretch]) -> Text {
  few.map(stretch => "{stretch} ({ranking.length(stretch)})").join(", ")
}

fn longest_few(ranking: Ranking, up_to: Int) -> Text {
  describe(ranking, ranking.longest_few(up_to))
}

fn shortest_few(ranking: Ranking, up_to: Int) -> Text {
  describe(ranking, ranking.shortest_few(up_to))
}

test "the best few share no item, so there may be fewer than I ask for" {
  faults = with_few_keys("jam leak jam leak heat belt heat", 2)
  expect longest_few(faults.by_time([0, 1, 2, 3, 10, 50, 90]), 5) == "4..7 (80), 0..4 (3)"

  runs = with_all_keys("frame wheel bolt bolt frame wheel", ["frame", "wheel"])
  expect shortest_few(runs.by_items(), 3) == "0..2 (2), 4..6 (2)"
  expect shortest_few(runs.by_cost([90, 5, 1, 1, 8, 70]), 3) == "1..5 (15)"
}

test "ties among the best few go as they do for the best" {
  by_time = with_few_keys("a a a b b", 1).by_time([-5, 0, 0, 7, 12])
  expect longest_few(by_time, 2) == "0..3 (5), 3..5 (5)"
  expect shortest_few(by_time, 3) == "0..1 (0), 1..2 (0), 2..3 (0)"
}

test "one of the best few may be part of a stretch that overlaps a chosen one" {
  found = find([4, 4, 1, 1, 1, 4, 9, 2], stretches.total_at_most(8))
  expect longest_few(found.by_items(), 10) == "1..5 (4), 0..1 (1), 5..6 (1), 7..8 (1)"

  by_time = found.by_time([0, 10, 11, 12, 13, 40, 41, 42])
  expect longest_few(by_time, each(10, Int.max_value())) == "2..6 (29), 0..2 (10), 7..8 (0)"
  expect longest_few(by_time, 2) == "2..6 (29), 0..2 (10)"
  expect by_time.longest_few(each(0, -1, Int.min_value())).is_empty()
}
