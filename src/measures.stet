// The three ways to measure a stretch's length: by items, by time and by cost.

part of stretches

// The stretches that a search found, with a measure to rank them by.
pub type Ranking { found: Stretches, measure: Measure }
  claim @measure.is_valid_for(@found.item_count())

// `time` has each item's time. `cost` has the total cost before each position, and last that of
// the whole list. An i128 holds the total of any list of Ints.
type Measure = items | time(List<Int>) | cost(List<i128>)

spec fn Measure.is_valid_for(self, item_count: Int) -> Bool {
  match self {
    :items => true
    :time(times) => times.size == item_count and never_falls(times)
    :cost(totals) => totals.size == item_count + 1 and are_running_totals(totals)
  }
}

// The upper bound is why they can't overflow.
spec fn are_running_totals(totals: [i128]) -> Bool {
  every end, total in totals {
    0 <= total <= (end << 63) and every start in 0..end { totals[start] <= total }
  }
}

// A stretch's length is how many items it has.
pub fn Stretches.by_items(take self) -> Ranking {
  claim result.ranks(old self, (start, end) => end - start)

  Ranking { found: self, measure: :items }
}

// A stretch's length is its last item's time minus its first's. Give one time for each item that
// was searched, as in `found.by_time(faults.map(fault => fault.minute))`.
pub fn Stretches.by_time(take self, times: [Int]) -> Ranking fails WrongTimeCount | FallingTime {
  spec items = (old self).item_count()

  claim succeeds == (times.size == items and never_falls(times))
  claim if succeeds {
    result.ranks(old self, (start, end) => times[end - 1] - times[start])
  }

  claim if fails WrongTimeCount(problem) {
    problem.times == times.size and problem.items == items and times.size != items
  }

  claim if fails FallingTime(problem) {
    at = problem.position
    times.size == items
      and 0 < at < items
      and problem.time == times[at]
      and times[at] < times[at - 1]
      and never_falls(times[..at])
  }

  if times.size != @item_count() {
    fail WrongTimeCount { times: times.size, items: @item_count() }
  }

  for position in 1..times.size {
    time = times[position]
    if time < times[position - 1] { fail FallingTime { position, time } }
  }

  Ranking { found: self, measure: :time(times) }
}

// A stretch's length is the total of its items' costs. Give one cost for each item that was
// searched, as in `found.by_cost(deliveries.map(delivery => delivery.cents))`.
pub fn Stretches.by_cost(take self, costs: [Int]) -> Ranking fails WrongCostCount | NegativeCost {
  spec items = (old self).item_count()

  claim succeeds == (costs.size == items and costs.all(cost => cost >= 0))
  claim if succeeds {
    result.ranks(old self, (start, end) => costs[start..end].sum())
  }

  claim if fails WrongCostCount(problem) {
    problem.costs == costs.size and problem.items == items and costs.size != items
  }

  claim if fails NegativeCost(problem) {
    costs.size == items
      and costs.find_where(cost => cost < 0) == problem.position
      and problem.cost == costs[problem.position]
  }

  if costs.size != @item_count() {
    fail WrongCostCount { costs: costs.size, items: @item_count() }
  }

  var totals: List<i128> = [0]
  totals.reserve(costs.size)
  for position, cost in costs {
    invariant totals.size == position + 1 and are_running_totals(totals)
    invariant every end, total in totals { total == costs[..end].sum() }

    if cost < 0 { fail NegativeCost { position, cost } }
    totals.push(totals[position] + cost)
  }

  Ranking { found: self, measure: :cost(totals) }
}

// The length of any stretch of the list, whether it qualifies or not.
pub fn Ranking.length(self, stretch: Stretch) -> i128 {
  require stretch.end <= @found.item_count()
  claim result == @exact_length(stretch.start, stretch.end)

  @measure.length(stretch.start, stretch.end)
}

fn Measure.length(self, start: Int, end: Int) -> i128 {
  match self {
    :items => end - start
    :time(times) => i128(times[end - 1]) - times[start]
    :cost(totals) => totals[end] - totals[start]
  }
}

// This holds if the stretches came from `find`.
pub spec fn Ranking.is_valid(self) -> Bool { @found.is_valid() }

// Whether the stretch qualifies.
pub spec fn Ranking.has(self, stretch: Stretch) -> Bool { @found.has(stretch) }

// It has the stretches that were found, and gives every stretch of the list this length.
pub spec fn Ranking.ranks(self, found: Stretches, length: fn(Int, Int) -> Int) -> Bool {
  identical(@found, found) and every end in 1..=found.item_count() {
    every start in 0..end { @exact_length(start, end) == length(start, end) }
  }
}

pub spec fn Ranking.exact_length(self, start: Int, end: Int) -> Int {
  if not (0 <= start < end <= @found.item_count()) { return 0 }
  @measure.exact_length(start, end)
}

spec fn Measure.exact_length(self, start: Int, end: Int) -> Int {
  match self {
    :items => end - start
    :time(times) => if 0 <= start < end <= times.size { times[end - 1] - times[start] } else { 0 }
    :cost(totals) => if 0 <= start < end < totals.size { totals[end] - totals[start] } else { 0 }
  }
}

// The first time that's below the one before it.
pub data FallingTime { position: Int, time: Int }

FallingTime is Shown {
  fn text(self) -> LogLine {
    "the time {@time}, at position {@position}, is below the one before it"
  }
}

// The first cost that's below 0.
pub data NegativeCost { position: Int, cost: Int }

NegativeCost is Shown {
  fn text(self) -> LogLine { "the cost {@cost}, at position {@position}, is negative" }
}

// There are more or fewer times than items that were searched.
pub data WrongTimeCount { times: Int, items: Int }

WrongTimeCount is Shown {
  fn text(self) -> LogLine { "each item needs one time, but got {@times} for {@items}" }
}

// There are more or fewer costs than items that were searched.
pub data WrongCostCount { costs: Int, items: Int }

WrongCostCount is Shown {
  fn text(self) -> LogLine { "each item needs one cost, but got {@costs} for {@items}" }
}
