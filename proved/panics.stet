// The other claims are about calls that return. These say that every call does return, or refuses
// its list: nothing overflows, no index is out of range and no loop goes on forever.

part of proved

// This is proved for each type of condition that the functions below give it.
fn search<C: Condition>(items: [C.Item], take condition: C) -> Stretches fails C.Failure {
  proved require condition.is_specified()
  claim never panics
  claim terminates

  find(items, condition)
}

pub fn search_totals(amounts: [Int], condition: Total) { _ = search(amounts, condition) }
pub fn search_spreads(values: [Int], condition: Spread) { _ = search(values, condition) }
pub fn search_distinct(keys: [Int], condition: Distinct<Int>) { _ = search(keys, condition) }

pub fn search_all_distinct(keys: [Text], condition: AllDistinct<Text>) {
  _ = search(keys, condition)
}

pub fn search_required(keys: [Text], condition: Required<Text>) { _ = search(keys, condition) }

pub fn search_two_totals(amounts: [Int], first: Total, second: Total) {
  _ = search(amounts, stretches.both(first, second))
  _ = search(amounts, stretches.either(first, second))
}

pub fn search_field_totals(deliveries: [Delivery], condition: Total) {
  _ = search(deliveries, condition.of(kilos))
}

// The same for `find_first`.
fn search_first<C: Condition>(items: [C.Item], take condition: C) -> Stretch? fails C.Failure {
  proved require condition.is_specified()
  claim never panics
  claim terminates

  find_first(items, condition)
}

pub fn search_first_amounts(amounts: [Int], total: Total, other: Total, spread: Spread) {
  _ = (search_first(amounts, spread), search_first(amounts, total))
  _ = search_first(amounts, stretches.both(total, other))
  _ = search_first(amounts, stretches.either(total, other))
}

pub fn search_first_keys(
  numbers: [Int],
  names: [Text],
  kinds: Distinct<Int>,
  no_repeats: AllDistinct<Text>,
  required: Required<Text>,
) {
  _ = (search_first(numbers, kinds), search_first(names, no_repeats), search_first(names, required))
}

pub fn search_first_field_totals(deliveries: [Delivery], condition: Total) {
  _ = search_first(deliveries, condition.of(kilos))
}

pub fn build_required(wanted: [Text], required: Map<Text, Int>) {
  claim never panics
  claim terminates

  _ = (stretches.contains_all(wanted), stretches.counts_at_least(required))
}

pub fn search_and_ask(values: [Int], condition: Spread, start: Int, end: Int) {
  ask_everything(find(values, condition), start, end)
}

// `find` claims that its result is valid, whatever the condition.
fn ask_everything(found: Stretches, start: Int, end: Int) {
  proved require found.is_valid()
  claim never panics
  claim terminates

  _ = (found.longest(), found.shortest(), found.tightest(), found.count())
  _ = found.qualifies(start, end)
  if 0 <= start < found.item_count() { _ = found.reach(start) }
}

pub type Measure = items | time(List<Int>) | cost(List<Int>)

pub fn search_and_rank(
  values: [Int],
  condition: Spread,
  measure: Measure,
  up_to: Int,
  stretch: Stretch,
) {
  rank(find(values, condition), measure, up_to, stretch)
}

fn rank(found: Stretches, measure: Measure, up_to: Int, stretch: Stretch) {
  proved require found.is_valid()
  claim never panics
  claim terminates

  ranking = match measure {
    :items => found.by_items()
    :time(times) => found.by_time(times)
    :cost(costs) => found.by_cost(costs)
  }

  ask_for_the_best(ranking, up_to)
  if stretch.end <= found.item_count() { _ = ranking.length(stretch) }
}

fn ask_for_the_best(ranking: Ranking, up_to: Int) {
  proved require ranking.is_valid()
  claim never panics
  claim terminates

  _ = (ranking.longest(), ranking.shortest())
  _ = (ranking.longest_few(up_to), ranking.shortest_few(up_to))
}
