// A user's own condition may keep some items from a ready-made one, which can leave it with none.

import stretches { Condition, Direction, Stretch, both, find, find_first }
import stretches { spread_at_least, spread_at_most }

// It gives the condition inside it only the readings that are there.
data SkipMissing<C: Condition of Int> { inner: C }

SkipMissing<C> is Condition {
  fn direction(self) -> Direction { @inner.direction() }
  fn empty_window(edit self) { @inner.empty_window() }

  fn enter(edit self, reading: Int?) fails C.Failure {
    if reading is some(value) { @inner.enter(value) }
  }

  fn leave(edit self, reading: Int?) {
    if reading is some(value) { @inner.leave(value) }
  }

  fn holds(self) -> Bool { @inner.holds() }
}

test "a steady spell may start with a missing reading" {
  readings: List<Int?> = [none, 20, 21]
  steady = SkipMissing { inner: spread_at_most(2) }
  found = find(readings, steady)
  expect found.count() == 6
  expect "{found.tightest()}" == "[0..3]"
  expect found.longest() == Stretch { start: 0, end: 3 }
  expect found.shortest() == Stretch { start: 0, end: 1 }
  expect find_first(readings, steady) == Stretch { start: 0, end: 3 }
}

test "a missing reading adds nothing to a swing" {
  readings: List<Int?> = [none, 20, 21]
  swinging = SkipMissing { inner: spread_at_least(1) }
  found = find(readings, swinging)
  expect found.count() == 2
  expect "{found.tightest()}" == "[1..3]"
  expect found.longest() == Stretch { start: 0, end: 3 }
  expect found.shortest() == Stretch { start: 1, end: 3 }
  expect find_first(readings, swinging) == Stretch { start: 1, end: 3 }
}

test "a reading may be missing between two others" {
  readings: List<Int?> = [20, none, 21, 30]
  steady = find(readings, SkipMissing { inner: spread_at_most(2) })
  expect steady.count() == 7
  expect "{steady.tightest()}" == "[0..3, 3..4]"

  swinging = find(readings, SkipMissing { inner: spread_at_least(0) })
  expect swinging.count() == 10
  expect "{swinging.tightest()}" == "[0..1, 1..2, 2..3, 3..4]"
}

test "every reading may be missing" {
  readings: List<Int?> = [none, none, none]
  steady = SkipMissing { inner: spread_at_most(0) }
  expect find(readings, steady).count() == 6
  expect find_first(readings, steady) == Stretch { start: 0, end: 3 }

  swinging = SkipMissing { inner: spread_at_least(0) }
  expect find(readings, swinging).count() == 6
  expect find_first(readings, swinging) == Stretch { start: 0, end: 1 }

  unmet = SkipMissing { inner: each(spread_at_most(-1), spread_at_least(1)) }
  expect find(readings, unmet).count() == 0
  expect find_first(readings, unmet) is none
}

data Entry { minute: Int, reading: Int? }

fn minute(entry: Entry) -> Int { entry.minute }
fn reading_of(entry: Entry) -> Int? { entry.reading }

test "a gap in time can leave only a missing reading in the window" {
  log = [
    Entry { minute: 0, reading: 20 },
    Entry { minute: 1, reading: 21 },
    Entry { minute: 10, reading: none },
    Entry { minute: 11, reading: 30 },
    Entry { minute: 12, reading: 31 },
    Entry { minute: 13, reading: 40 },
  ]

  steady = SkipMissing { inner: spread_at_most(2) }.of(reading_of)
  found = find(log, both(steady, spread_at_most(5).of(minute)))
  expect found.count() == 10
  expect "{found.tightest()}" == "[0..2, 2..5, 5..6]"
  expect found.longest() == Stretch { start: 2, end: 5 }
}
