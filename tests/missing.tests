// A user's own condition may keep some items from a ready-made one, which can leave it with none.

import stretches { Condition, Direction, Stretch, both, either, find, find_first }
import stretches { all_distinct, distinct_at_least, distinct_at_most }
import stretches { contains_all, counts_at_least }
import stretches { spread_at_least, spread_at_most, total_at_least, total_at_most }
import ./helpers { UpToFive }
import ./model { Short, every_list, expect_same_answers, spread_of }

// It gives the condition inside it only the readings that are there.
data SkipMissing<C: Condition of Int> { inner: C }

SkipMissing<C> is Condition {
  fn direction(self) -> Direction { @inner.direction() }
  fn empty_window(edit self) { @inner.empty_window() }

  fn enter(edit self, reading: Int?) fails C.Failure {
    if reading is some(value) { @inner.enter(value) }
  }

  fn leave(edit self, reading: Int?) {
    if reading is some(value) { @inner.leave(value) }
  }

  fn holds(self) -> Bool { @inner.holds() }
}

test "a steady spell may start with a missing reading" {
  readings: List<Int?> = [none, 20, 21]
  steady = SkipMissing { inner: spread_at_most(2) }
  found = find(readings, steady)
  expect found.count() == 6
  expect "{found.tightest()}" == "[0..3]"
  expect found.longest() == Stretch { start: 0, end: 3 }
  expect found.shortest() == Stretch { start: 0, end: 1 }
  expect find_first(readings, steady) == Stretch { start: 0, end: 3 }
}

test "a missing reading adds nothing to a swing" {
  readings: List<Int?> = [none, 20, 21]
  swinging = SkipMissing { inner: spread_at_least(1) }
  found = find(readings, swinging)
  expect found.count() == 2
  expect "{found.tightest()}" == "[1..3]"
  expect found.longest() == Stretch { start: 0, end: 3 }
  expect found.shortest() == Stretch { start: 1, end: 3 }
  expect find_first(readings, swinging) == Stretch { start: 1, end: 3 }
}

test "a reading may be missing between two others" {
  readings: List<Int?> = [20, none, 21, 30]
  steady = find(readings, SkipMissing { inner: spread_at_most(2) })
  expect steady.count() == 7
  expect "{steady.tightest()}" == "[0..3, 3..4]"

  swinging = find(readings, SkipMissing { inner: spread_at_least(0) })
  expect swinging.count() == 10
  expect "{swinging.tightest()}" == "[0..1, 1..2, 2..3, 3..4]"
}

test "every reading may be missing" {
  readings: List<Int?> = [none, none, none]
  steady = SkipMissing { inner: spread_at_most(0) }
  expect find(readings, steady).count() == 6
  expect find_first(readings, steady) == Stretch { start: 0, end: 3 }

  swinging = SkipMissing { inner: spread_at_least(0) }
  expect find(readings, swinging).count() == 6
  expect find_first(readings, swinging) == Stretch { start: 0, end: 1 }

  unmet = SkipMissing { inner: each(spread_at_most(-1), spread_at_least(1)) }
  expect find(readings, unmet).count() == 0
  expect find_first(readings, unmet) is none
}

test "a missing reading still counts in a stretch's length, by items and by time" {
  readings: List<Int?> = [20, 21, 22, none, 30, none]
  found = find(readings, SkipMissing { inner: spread_at_most(2) })
  expect "{found.by_items().longest_few(3)}" == "[0..4, 4..6]"

  by_time = found.by_time([0, 1, 2, 3, 20, 60])
  periods = by_time.longest_few(3)
  expect "{periods}" == "[3..6, 0..3]"
  expect periods.map(period => by_time.length(period)) == [57, 2]
}

data Entry { minute: Int, reading: Int? }

fn minute(entry: Entry) -> Int { entry.minute }
fn reading_of(entry: Entry) -> Int? { entry.reading }

test "a gap in time can leave only a missing reading in the window" {
  log = [
    Entry { minute: 0, reading: 20 },
    Entry { minute: 1, reading: 21 },
    Entry { minute: 10, reading: none },
    Entry { minute: 11, reading: 30 },
    Entry { minute: 12, reading: 31 },
    Entry { minute: 13, reading: 40 },
  ]

  steady = SkipMissing { inner: spread_at_most(2) }.of(reading_of)
  found = find(log, both(steady, spread_at_most(5).of(minute)))
  expect found.count() == 10
  expect "{found.tightest()}" == "[0..2, 2..5, 5..6]"
  expect found.longest() == Stretch { start: 2, end: 5 }
}

// Expects the answers that come from checking every stretch without its missing readings. It also
// expects the plain verdict on no readings from a condition that's new, drained or emptied.
fn check_skipping<C: Copy + Condition of Int>(
  readings: [Int?],
  inner: C,
  direction: Direction,
  passes: fn([Int]) -> Bool,
) fails C.Failure {
  expect_same_answers(readings, SkipMissing { inner }, direction, part => passes(present(part)))

  var used = copy inner
  expect used.holds() == passes([])

  for value in present(readings) { used.enter(value) }
  for value in present(readings) { used.leave(value) }
  expect used.holds() == passes([])

  for value in present(readings) { used.enter(value) }
  used.empty_window()
  expect used.holds() == passes([])
}

fn present(readings: [Int?]) -> List<Int> { readings.filter_map(reading => reading) }
fn kinds(values: [Int]) -> Int { Set.of(values).size }

fn check_spreads(readings: [Int?], limit: Int) {
  check_skipping(readings, spread_at_most(limit), :shrinking, part => spread_of(part) <= limit)
  check_skipping(readings, spread_at_least(limit), :growing, part => spread_of(part) >= limit)
}

fn check_each_condition(readings: [Int?], limit: Int) {
  check_spreads(readings, limit)
  check_skipping(readings, total_at_most(limit), :shrinking, part => part.sum() <= limit)
  check_skipping(readings, total_at_least(limit), :growing, part => part.sum() >= limit)
  check_skipping(readings, distinct_at_most<Int>(limit), :shrinking, part => kinds(part) <= limit)
  check_skipping(readings, distinct_at_least<Int>(limit), :growing, part => kinds(part) >= limit)
  check_skipping(readings, all_distinct<Int>(), :shrinking, part => kinds(part) == part.size)

  twos = List.filled(max(limit, 0), 2)
  for required in [contains_all(twos), counts_at_least(Map.of_pairs([(2, limit)]))] {
    check_skipping(readings, required, :growing, part => part.count(key => key == 2) >= limit)
  }

  calm = both(spread_at_most(limit), total_at_most(4))
  check_skipping(readings, calm, :shrinking, part => spread_of(part) <= limit and part.sum() <= 4)
  busy = either(total_at_least(4), spread_at_least(limit))
  check_skipping(readings, busy, :growing, part => part.sum() >= 4 or spread_of(part) >= limit)
}

test "each condition gets the plain answers, wherever a short log's holes are" {
  limit = each(-1..=3)
  for readings in every_list<Int?>([none, 0, 2], 4) { check_each_condition(readings, limit) }
}

test "each condition gets the plain answers on longer logs with holes" (
  readings: Short<UpToFive?>,
  limit: UpToFive,
) {
  check_each_condition(readings.map(reading => reading.map(Int)), limit - 1)
}

test "a spread gets the plain answers on a log with holes, whatever its readings" (
  readings: Short<Int?>,
  limit: Int,
) {
  check_spreads(readings, limit)
}
