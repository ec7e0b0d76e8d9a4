// The three ways to measure a stretch's length: by items, by time and by cost.

part of stretches

// The stretches that a search found, with a measure to rank them by.
pub type Ranking { found: Stretches, measure: Measure }

// `time` has each item's time. `cost` has the total cost before each position, and last that of
// the whole list. An i128 holds the total of any list of Ints.
type Measure = items | time(List<Int>) | cost(List<i128>)

// A stretch's length is how many items it has.
pub fn Stretches.by_items(take self) -> Ranking { Ranking { found: self, measure: :items } }

// A stretch's length is its last item's time minus its first's. Give one time for each item that
// was searched, as in `found.by_time(faults.map(fault => fault.minute))`.
pub fn Stretches.by_time(take self, times: [Int]) -> Ranking fails WrongTimeCount | FallingTime {
  if times.size != @item_count() {
    fail WrongTimeCount { times: times.size, items: @item_count() }
  }

  for position in 1..times.size {
    time = times[position]
    if time < times[position - 1] { fail FallingTime { position, time } }
  }

  Ranking { found: self, measure: :time(times) }
}

// A stretch's length is the total of its items' costs. Give one cost for each item that was
// searched, as in `found.by_cost(deliveries.map(delivery => delivery.cents))`.
pub fn Stretches.by_cost(take self, costs: [Int]) -> Ranking fails WrongCostCount | NegativeCost {
  if costs.size != @item_count() {
    fail WrongCostCount { costs: costs.size, items: @item_count() }
  }

  var totals: List<i128> = [0]
  totals.reserve(costs.size)
  for position, cost in costs {
    if cost < 0 { fail NegativeCost { position, cost } }
    totals.push(totals[position] + cost)
  }

  Ranking { found: self, measure: :cost(totals) }
}

// The length of any stretch of the list, whether it qualifies or not.
pub fn Ranking.length(self, stretch: Stretch) -> i128 {
  require stretch.end <= @found.item_count()

  match @measure {
    :items => stretch.size()
    :time(times) => i128(times[stretch.end - 1]) - times[stretch.start]
    :cost(totals) => totals[stretch.end] - totals[stretch.start]
  }
}

// The first time that's below the one before it.
pub data FallingTime { position: Int, time: Int }

FallingTime is Shown {
  fn text(self) -> LogLine {
    "the time {@time}, at position {@position}, is below the one before it"
  }
}

// The first cost that's below 0.
pub data NegativeCost { position: Int, cost: Int }

NegativeCost is Shown {
  fn text(self) -> LogLine { "the cost {@cost}, at position {@position}, is negative" }
}

// There are more or fewer times than items that were searched.
pub data WrongTimeCount { times: Int, items: Int }

WrongTimeCount is Shown {
  fn text(self) -> LogLine { "each item needs one time, but got {@times} for {@items}" }
}

// There are more or fewer costs than items that were searched.
pub data WrongCostCount { costs: Int, items: Int }

WrongCostCount is Shown {
  fn text(self) -> LogLine { "each item needs one cost, but got {@costs} for {@items}" }
}
