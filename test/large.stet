// Runs each kind of condition over ten million items, with answers that are known by arithmetic. A
// pass that wasn't linear would never finish, since the windows are millions of items wide.

import stretches { Condition, Stretch, Stretches, both, either, find }

const size = 10_000_000
const width = 2_000_000

// How many stretches have at least this many items.
fn count_with(items: Int) -> Int { (size - items + 1) * (size - items + 2) / 2 }

fn check_at_most_width(name: Str, found: Stretches) {
  is_right = found.longest() == Stretch { start: 0, end: width }
    and found.shortest() == Stretch { start: 0, end: 1 }
    and found.count() == count_with(1) - count_with(width + 1)

  if not is_right { panic("{name} has the wrong answers") }
  check_tightest(name, found)
}

fn check_at_least_width(name: Str, found: Stretches) {
  is_right = found.longest() == Stretch { start: 0, end: size }
    and found.shortest() == Stretch { start: 0, end: width }
    and found.count() == count_with(width)

  if not is_right { panic("{name} has the wrong answers") }
  check_tightest(name, found)
}

fn check_tightest(name: Str, found: Stretches) {
  tightest = found.tightest()
  if tightest.size != size - width + 1 { panic("{name} has {tightest.size} tightest stretches") }
  for start, stretch in tightest {
    if stretch != Stretch { start, end: start + width } or found.reach(start) != stretch {
      panic("{name} has the wrong stretch from {start}")
    }
  }
}

fn check_totals() {
  threes = List.filled(size, 3)
  check_at_most_width("total_at_most", find(threes, stretches.total_at_most(3 * width)))
  check_at_least_width("total_at_least", find(threes, stretches.total_at_least(3 * width)))
}

// Rising values all contend to be the lowest, falling ones the highest, and equal ones both.
fn check_spreads() {
  for step in [1, -1] {
    values = List.filled_by(size, at => at * step)
    check_at_most_width("spread_at_most", find(values, stretches.spread_at_most(width - 1)))
    check_at_least_width("spread_at_least", find(values, stretches.spread_at_least(width - 1)))
  }

  // Equal values have no spread, so it takes a total to move the window.
  ones = List.filled(size, 1)
  steady = both(stretches.spread_at_most(0), stretches.total_at_most(width))
  check_at_most_width("both, on equal values", find(ones, steady))
  swinging = either(stretches.spread_at_least(1), stretches.total_at_least(width))
  check_at_least_width("either, on equal values", find(ones, swinging))
}

fn check_keys() {
  rising = List.filled_by(size, at => at)
  check_at_most_width("distinct_at_most", find(rising, stretches.distinct_at_most<Int>(width)))
  check_at_least_width("distinct_at_least", find(rising, stretches.distinct_at_least<Int>(width)))

  cycling = List.filled_by(size, at => at % width)
  check_at_most_width("all_distinct", find(cycling, stretches.all_distinct<Int>()))
  check_at_least_width("contains_all", find(cycling, stretches.contains_all(cycling[..width])))

  combined = both(stretches.all_distinct<Int>(), stretches.spread_at_most(width))
  check_at_most_width("both", find(cycling, combined))
}

data Delivery { part: Text, kilos: Int }

fn part_name(delivery: Delivery) -> Text { delivery.part }
fn kilos(delivery: Delivery) -> Int { delivery.kilos }

fn check_fields() {
  deliveries = List.filled_by(size, at => Delivery { part: "part {at % width}", kilos: 3 })
  no_repeats = stretches.all_distinct<Text>().of(part_name)
  check_at_most_width("all_distinct, of a Text field", find(deliveries, no_repeats))

  has_every_part = stretches.contains_all(deliveries[..width].map(part_name)).of(part_name)
  enough = either(has_every_part, stretches.total_at_least(4 * width).of(kilos))
  check_at_least_width("either, of two fields", find(deliveries, enough))
}

fn main() {
  check_totals()
  check_spreads()
  check_keys()
  check_fields()
}
