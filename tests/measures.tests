import stretches { FallingTime, NegativeCost, Stretch, Stretches, WrongCostCount, WrongTimeCount }
import ./helpers { Amount }
import ./model { Short, every_passing }

// No stretch qualifies, which mustn't matter to a length or a refusal.
fn search_of(size: Size) -> Stretches {
  stretches.find("a".repeat(size).char_list(), stretches.contains_all("b".char_list()))
}

test "a stretch has a length by each measure" {
  found = search_of(4)
  middle = Stretch { start: 1, end: 3 }
  expect found.by_items().length(middle) == 2
  expect found.by_time([-9, -5, 7, 7]).length(middle) == 12
  expect found.by_time([-9, -5, 7, 7]).length(Stretch { start: 1, end: 2 }) == 0
  expect found.by_cost([90, 5, 1, 0]).length(middle) == 6
}

test "a length by time is the last time minus the first, for any times" (unsorted: Short<Int>) {
  times = unsorted.sorted()
  by_time = search_of(times.size).by_time(times)
  for stretch in every_passing(times, _ => true) {
    part = times[stretch.start..stretch.end]
    expect by_time.length(stretch) == i128(part[part.size - 1]) - part[0]
  }
}

test "a length by cost is the total of the costs, for any costs" (drawn: Short<Amount>) {
  costs = drawn.map(Int)
  by_cost = search_of(costs.size).by_cost(costs)
  for stretch in every_passing(costs, _ => true) {
    expect by_cost.length(stretch) == costs[stretch.start..stretch.end].sum(i128)
  }
}

test "the first falling time or negative cost is refused" {
  found = search_of(4)
  expect found.by_time([3, 3, 2, 1]) fails FallingTime { position: 2, time: 2 }
  expect found.by_time([0, 0, Int.max_value(), -2]) fails FallingTime { position: 3, time: -2 }
  expect found.by_cost([0, -4, 2, -7]) fails NegativeCost { position: 1, cost: -4 }
  expect found.by_cost([-1, 0, 0, 0]) fails NegativeCost { position: 0, cost: -1 }
}

test "too few or too many times or costs are refused, before any is looked at" {
  found = search_of(4)
  expect found.by_time([1, 2, 3]) fails WrongTimeCount { times: 3, items: 4 }
  expect found.by_time([5, 4, 3, 2, 1]) fails WrongTimeCount { times: 5, items: 4 }
  expect found.by_cost([]) fails WrongCostCount { costs: 0, items: 4 }
  expect search_of(0).by_cost([-1]) fails WrongCostCount { costs: 1, items: 0 }
}

test "each refusal of times or costs says what was wrong" {
  expect "{FallingTime { position: 3, time: 2 }}"
    == "the time 2, at position 3, is below the one before it"
  expect "{NegativeCost { position: 1, cost: -4 }}" == "the cost -4, at position 1, is negative"
  expect "{WrongTimeCount { times: 3, items: 4 }}" == "each item needs one time, but got 3 for 4"
  expect "{WrongCostCount { costs: 5, items: 4 }}" == "each item needs one cost, but got 5 for 4"
}
