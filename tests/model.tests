// The slow, plain version: it checks every stretch, and shares no code with the package.

import stretches { Condition, Direction, Ranking, Stretch, Stretches }

// The checks below take about n^4 steps, so a generated list has to be short.
pub type Short<T> = List<T> where it.size <= 24

// Every stretch that passes a test, in order of start and then of end.
pub fn every_passing<T>(items: [T], passes: fn([T]) -> Bool) -> List<Stretch> {
  var passing = List<Stretch>()
  for start in 0..items.size {
    for end in start + 1..=items.size {
      if passes(items[start..end]) { passing.push(Stretch { start, end }) }
    }
  }

  passing
}

// Expects all of the package's answers to be those that come from checking every stretch.
pub fn expect_same_answers<C: Copy + Condition>(
  items: [C.Item],
  take condition: C,
  direction: Direction,
  passes: fn([C.Item]) -> Bool,
) fails C.Failure {
  expect condition.direction() == direction
  found = stretches.find(items, condition)
  passing = every_passing(items, passes)

  expect found.item_count() == items.size
  for start in -1..=items.size + 1 {
    for end in -1..=items.size + 1 {
      expect found.qualifies(start, end) == passing.any(it => it.start == start and it.end == end)
    }
  }

  expect passing.all(it => it.size() == items[it.start..it.end].size)
  expect found.count() == passing.size
  expect found.longest() == passing.sorted_by(it => (it.start - it.end, it.start)).first()
  expect found.shortest() == passing.sorted_by(it => (it.end - it.start, it.start)).first()
  expect found.tightest() == passing.filter(it => is_tightest(it, passing, direction))
  for start in 0..items.size {
    from_here = passing.filter(it => it.start == start)
    expect found.reach(start)
      == if direction == :growing { from_here.first() } else { from_here.last() }
  }

  first = stretches.find_first(items, condition)
  expect first == passing.first_where(it => is_tightest(it, passing, direction))
  expect first == match direction {
    :growing => passing.min_by(it => (it.end, -it.start))
    :shrinking => passing.min_by(it => (it.start, -it.end))
  }

  // These steps are uneven, and have zeros to make ties.
  steps = List.filled_by(items.size, at => at * at % 7 / 2)
  expect_same_rankings(found, passing, steps) catch e { panic("a good measure was refused: {e}") }
}

// The same for each measure. A step is both an item's cost and the time since the item before it.
pub fn expect_same_rankings(found: Stretches, passing: [Stretch], steps: [Int]) {
  times = List.filled_by(steps.size, at => steps[..at + 1].sum() - 3)
  expect_same_best(found.by_items(), passing, it => it.end - it.start)
  expect_same_best(found.by_time(times), passing, it => times[it.end - 1] - times[it.start])
  expect_same_best(found.by_cost(steps), passing, it => steps[it.start..it.end].sum())
}

pub fn expect_same_best(ranking: Ranking, passing: [Stretch], length: fn(Stretch) -> i128) {
  longest_first = passing.sorted_by(it => (-length(it), it.start, it.start - it.end))
  shortest_first = passing.sorted_by(it => (length(it), it.start, it.end - it.start))
  expect ranking.longest() == longest_first.first()
  expect ranking.shortest() == shortest_first.first()

  longest_apart = keep_apart(longest_first)
  shortest_apart = keep_apart(shortest_first)
  for up_to in [0, 1, 2, 99] {
    expect ranking.longest_few(up_to) == longest_apart.first_items(up_to)
    expect ranking.shortest_few(up_to) == shortest_apart.first_items(up_to)
  }
}

// Goes through the stretches in order, and keeps each that shares no item with one that's kept.
fn keep_apart(best_first: [Stretch]) -> List<Stretch> {
  var kept = List<Stretch>()
  for stretch in best_first {
    if kept.all(it => it.end <= stretch.start or stretch.end <= it.start) { kept.push(stretch) }
  }

  kept
}

fn is_tightest(stretch: Stretch, passing: [Stretch], direction: Direction) -> Bool {
  match direction {
    :shrinking => not passing.any(other => is_strictly_inside(stretch, other))
    :growing => not passing.any(other => is_strictly_inside(other, stretch))
  }
}

fn is_strictly_inside(inner: Stretch, outer: Stretch) -> Bool {
  inner != outer and outer.start <= inner.start and inner.end <= outer.end
}

// The highest value minus the lowest, or 0 if there are none.
pub fn spread_of(values: [Int]) -> i128 { i128(values.max() else 0) - (values.min() else 0) }

// Every list of the given values, up to a size.
pub fn every_list<T: Copy + Owned>(values: [T], max_size: Int) -> List<List<T>> {
  var lists = [List<T>()].list(), at = 0
  while lists[at].size < max_size {
    for value in values {
      var longer = copy lists[at]
      longer.push(value)
      lists.push(longer)
    }

    at += 1
  }

  lists
}
