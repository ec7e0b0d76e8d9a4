// Ranks the stretches of a million items, with answers that are known by arithmetic. Wide stretches
// would take hours if each candidate's items were visited, and narrow ones if each choice took a
// pass over the list.

import stretches { Ranking, Stretch, Stretches, find, total_at_least, total_at_most }

const size = 1_000_000

// Every item has the same weight, so the three measures put the stretches in the same order.
fn even_rankings(found: Stretches) -> List<Ranking> {
  [
    found.by_items(),
    found.by_time(List.filled_by(size, at => at)),
    found.by_cost(List.filled(size, Int.max_value())),
  ]
}

// Stretches of this width, end to end. The last has whatever is left.
fn tiles(width: Int) -> List<Stretch> {
  List.filled_by(size.ceil_div(width), at => {
    Stretch { start: at * width, end: min((at + 1) * width, size) }
  })
}

fn check(name: Str, expected: [Stretch], ask: fn() -> (Stretch?, List<Stretch>)) {
  began = Clock.monotonic()
  (best, few) = ask()
  took = Clock.monotonic() - began
  Console.print("{name}: {took}")
  if best != expected[0] or few != expected { panic("{name} has the wrong answers") }
  if took > 10s { panic("{name} took {took}") }
}

fn check_longest(name: Str, ranking: Ranking, expected: [Stretch]) {
  check("longest, {name}", expected, () => (ranking.longest(), ranking.longest_few(size)))
}

fn check_shortest(name: Str, ranking: Ranking, expected: [Stretch]) {
  check("shortest, {name}", expected, () => (ranking.shortest(), ranking.shortest_few(size)))
}

fn check_width(width: Int) {
  ones = List.filled(size, 1)
  at_most = find(ones, total_at_most(width))
  for ranking in even_rankings(at_most) {
    check_longest("at most {width}", ranking, tiles(width))
    check_shortest("at most {width}", ranking, tiles(1))
  }

  for ranking in even_rankings(find(ones, total_at_least(width))) {
    check_longest("at least {width}", ranking, tiles(size))
    check_shortest("at least {width}", ranking, tiles(width)[..size / width])
  }

  // Rising costs are chosen from the back, so most candidates have to be cut short.
  from_back = tiles(width).map(tile => Stretch { start: size - tile.end, end: size - tile.start })
  rising = at_most.by_cost(List.filled_by(size, at => at))
  check_longest("at most {width}, by rising costs", rising, from_back)
}

fn check_lengths() {
  by_time = find(List.filled(size, 1), total_at_most(3)).by_time(List.filled_by(size, at => at))
  lengths = by_time.longest_few(size).map(stretch => by_time.length(stretch))
  if lengths != List.filled(333_333, i128(2)) + [0] { panic("the periods have the wrong lengths") }
}

fn main() {
  check_width(3)
  check_width(300_000)
  check_lengths()
}
