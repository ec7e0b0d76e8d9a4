// Runs each kind of condition over ten million items, with answers that are known by arithmetic. A
// pass that wasn't linear would never finish, since the windows are millions of items wide.

import stretches { Stretch, Stretches, find }

const size = 10_000_000
const width = 2_000_000

// How many stretches have at least this many items.
fn count_with(items: Int) -> Int { (size - items + 1) * (size - items + 2) / 2 }

fn check_at_most_width(name: Str, found: Stretches) {
  is_right = found.longest() == Stretch { start: 0, end: width }
    and found.shortest() == Stretch { start: 0, end: 1 }
    and found.count() == count_with(1) - count_with(width + 1)

  if not is_right { panic("{name} has the wrong answers") }
  check_tightest(name, found)
}

fn check_at_least_width(name: Str, found: Stretches) {
  is_right = found.longest() == Stretch { start: 0, end: size }
    and found.shortest() == Stretch { start: 0, end: width }
    and found.count() == count_with(width)

  if not is_right { panic("{name} has the wrong answers") }
  check_tightest(name, found)
}

fn check_tightest(name: Str, found: Stretches) {
  tightest = found.tightest()
  if tightest.size != size - width + 1 { panic("{name} has {tightest.size} tightest stretches") }
  for start, stretch in tightest {
    if stretch != Stretch { start, end: start + width } or found.reach(start) != stretch {
      panic("{name} has the wrong stretch from {start}")
    }
  }
}

fn main() {
  threes = List.filled(size, 3)
  check_at_most_width("total_at_most", find(threes, stretches.total_at_most(3 * width)))
  check_at_least_width("total_at_least", find(threes, stretches.total_at_least(3 * width)))

  rising = List.filled_by(size, at => at)
  check_at_most_width("spread_at_most", find(rising, stretches.spread_at_most(width - 1)))
  check_at_least_width("spread_at_least", find(rising, stretches.spread_at_least(width - 1)))
  check_at_most_width("distinct_at_most", find(rising, stretches.distinct_at_most<Int>(width)))
  check_at_least_width("distinct_at_least", find(rising, stretches.distinct_at_least<Int>(width)))

  cycling = List.filled_by(size, at => at % width)
  check_at_most_width("all_distinct", find(cycling, stretches.all_distinct<Int>()))
  check_at_least_width("contains_all", find(cycling, stretches.contains_all(cycling[..width])))

  combined = stretches.both(stretches.all_distinct<Int>(), stretches.spread_at_most(width))
  check_at_most_width("both", find(cycling, combined))
}
