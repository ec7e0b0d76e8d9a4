// The other claims are about calls that return. These say that every call does return, or refuses
// its list: nothing overflows, no index is out of range and no loop goes on forever.

part of proved

fn find_never_panics<C: Condition>(items: [C.Item], take condition: C) -> Stretches
    fails C.Failure {
  proved require condition.is_specified()
  claim never panics
  claim terminates

  find(items, condition)
}

fn find_first_never_panics<C: Condition>(items: [C.Item], take condition: C) -> Stretch?
    fails C.Failure {
  proved require condition.is_specified()
  claim never panics
  claim terminates

  find_first(items, condition)
}

// Those two are proved for each type of condition that the functions below give this one.
fn no_panics<C: Copy + Condition>(items: [C.Item], condition: C) fails C.Failure {
  proved require condition.is_specified()

  _ = (find_never_panics(items, condition), find_first_never_panics(items, condition))
}

pub fn no_panics_for_total(amounts: [Int], total: Total) { no_panics(amounts, total) }
pub fn no_panics_for_spread(values: [Int], spread: Spread) { no_panics(values, spread) }
pub fn no_panics_for_distinct(keys: [Int], kinds: Distinct<Int>) { no_panics(keys, kinds) }

pub fn no_panics_for_all_distinct(keys: [Text], no_repeats: AllDistinct<Text>) {
  no_panics(keys, no_repeats)
}

pub fn no_panics_for_required(keys: [Text], required: Required<Text>) { no_panics(keys, required) }

pub fn no_panics_for_two_totals(amounts: [Int], first: Total, second: Total) {
  no_panics(amounts, stretches.both(first, second))
  no_panics(amounts, stretches.either(first, second))
}

pub fn no_panics_for_total_of_field(deliveries: [Delivery], total: Total) {
  no_panics(deliveries, total.of(kilos))
}

pub fn no_panics_for_spread_with_holes(readings: [Int?], spread: Spread) {
  no_panics(readings, SkipMissing<Int, Spread> { inner: spread })
}

pub fn building_required_never_panics(wanted: [Text], required: Map<Text, Int>) {
  claim never panics
  claim terminates

  _ = (stretches.contains_all(wanted), stretches.counts_at_least(required))
}

pub fn no_panics_for_questions(values: [Int], condition: Spread, start: Int, end: Int) {
  questions_never_panic(find(values, condition), start, end)
}

// `find` claims that its result is valid, whatever the condition.
fn questions_never_panic(found: Stretches, start: Int, end: Int) {
  proved require found.is_valid()
  claim never panics
  claim terminates

  _ = (found.longest(), found.shortest(), found.tightest(), found.count())
  _ = found.qualifies(start, end)
  if 0 <= start < found.item_count() { _ = found.reach(start) }
}

pub type Measure = items | time(List<Int>) | cost(List<Int>)

pub fn no_panics_for_rankings(
  values: [Int],
  condition: Spread,
  measure: Measure,
  up_to: Int,
  stretch: Stretch,
) {
  rankings_never_panic(find(values, condition), measure, up_to, stretch)
}

fn rankings_never_panic(found: Stretches, measure: Measure, up_to: Int, stretch: Stretch) {
  proved require found.is_valid()
  claim never panics
  claim terminates

  ranking = match measure {
    :items => found.by_items()
    :time(times) => found.by_time(times)
    :cost(costs) => found.by_cost(costs)
  }

  best_never_panics(ranking, up_to)
  if stretch.end <= found.item_count() { _ = ranking.length(stretch) }
}

fn best_never_panics(ranking: Ranking, up_to: Int) {
  proved require ranking.is_valid()
  claim never panics
  claim terminates

  _ = (ranking.longest(), ranking.shortest())
  _ = (ranking.longest_few(up_to), ranking.shortest_few(up_to))
}
