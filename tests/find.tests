// Tests of the pass itself, with conditions of a user's own.

import stretches { Condition, Direction, Stretch, both, either }
import ./model { Short, every_list, every_passing, expect_same_answers, expect_same_rankings }

// Stands for any condition at all. Its items are the positions in the list, and the verdict turns
// when the window covers one of the ranges in `triggers`. It also checks how a search treats it.
data Scripted { direction: Direction, triggers: List<(Int, Int)>, start: Int = 0, end: Int = 0 }

Scripted is Condition {
  fn direction(self) -> Direction { @direction }

  fn empty_window(edit self) {
    if @end > 0 { panic("the pass started again") }
  }

  fn enter(edit self, item: Int) {
    if item != @end { panic("an item entered twice or out of order") }
    @end += 1
  }

  fn leave(edit self, item: Int) {
    if item != @start or @start == @end { panic("an item left twice or out of order") }
    @start += 1
  }

  fn holds(self) -> Bool {
    if @start == @end { panic("a search mustn't ask about an empty window") }
    @verdict(@start, @end)
  }
}

fn Scripted.verdict(self, start: Int, end: Int) -> Bool {
  @triggers.any(((from, to)) => start <= from and to <= end) == (@direction == :growing)
}

fn Scripted.passes(self, part: [Int]) -> Bool { @verdict(part[0], part[0] + part.size) }

// One trigger of each size at each start makes every condition that keeps to its direction.
test "every possible condition on up to five items gets the plain answers" {
  direction = each(Direction.all)
  size = each(0..=5)
  positions = List.filled_by(size, at => at)
  for sizes in every_list(List.filled_by(size + 1, at => at + 1), size) {
    if sizes.size < size or positions.any(at => at + sizes[at] > size + 1) { continue }
    script = Scripted { direction, triggers: positions.map(at => (at, at + sizes[at])) }
    expect_same_answers(positions, script, direction, part => script.passes(part))
  }
}

type Small = Int where 0 <= it <= 20

// Where a trigger starts, and how many more items than one it has.
type Spans = List<(Small, Small)>

fn script_of(direction: Direction, spans: Spans) -> Scripted {
  Scripted { direction, triggers: spans.map(((from, more)) => (from, from + more + 1)) }
}

test "any condition on up to twenty items gets the plain answers" (
  direction: Direction,
  size: Small,
  spans: Spans,
) {
  script = script_of(direction, spans)
  expect_same_answers(
    List.filled_by(size, at => at),
    script,
    direction,
    part => script.passes(part),
  )
}

fn Scripted.expect_plain_rankings(self, steps: [Int]) {
  positions = List.filled_by(steps.size, at => at)
  passing = every_passing(positions, part => @passes(part))
  expect_same_rankings(stretches.find(positions, self), passing, steps)
}

test "every possible condition on four items gets the plain rankings, with any ties" {
  direction = each(Direction.all)
  triggers = [(0, each(1..=5)), (1, each(2..=5)), (2, each(3..=5)), (3, each(4..=5))].list()
  for steps in every_list([0, 1, 2], 4) {
    Scripted { direction, triggers }.expect_plain_rankings(steps)
  }
}

test "any condition on a longer list gets the plain rankings, with any times and costs" (
  direction: Direction,
  widths: [Small; 24],
  drawn: Short<Small>,
) {
  // Narrow triggers everywhere, and small steps, make many stretches overlap and tie.
  triggers = List.filled_by(widths.size, at => (at, at + 1 + widths[at] % 8))
  script = Scripted { direction, triggers }
  script.expect_plain_rankings(drawn.map(Int))
  script.expect_plain_rankings(drawn.map(step => step % 2))
}

test "both and either pass each item to each condition once, in order" (
  direction: Direction,
  size: Small,
  first_spans: Spans,
  second_spans: Spans,
) {
  positions = List.filled_by(size, at => at)
  first = script_of(direction, first_spans)
  second = script_of(direction, second_spans)
  expect_same_answers(positions, both(first, second), direction, part => {
    first.passes(part) and second.passes(part)
  })

  expect_same_answers(positions, either(first, second), direction, part => {
    first.passes(part) or second.passes(part)
  })
}

data Row { position: Int }

fn position(row: Row) -> Int { row.position }

test "conditions on a field get each item once, in order, however they're nested" (
  direction: Direction,
  size: Small,
  spans: [Spans; 3],
) {
  rows = List.filled_by(size, at => Row { position: at })
  a = script_of(direction, spans[0])
  b = script_of(direction, spans[1])
  c = script_of(direction, spans[2])
  expect_same_answers(rows, a.of(position), direction, part => a.passes(part.map(position)))

  nested = both(a.of(position), either(b, c).of(position))
  expect_same_answers(rows, nested, direction, part => {
    positions = part.map(position)
    a.passes(positions) and (b.passes(positions) or c.passes(positions))
  })
}

test "ties go to the earliest stretch" {
  positions = [0, 1, 2, 3, 4, 5]
  triggers: List<(Int, Int)> = [(0, 2), (1, 4), (2, 5), (4, 6)]

  shrinking = stretches.find(positions, Scripted { direction: :shrinking, triggers })
  expect "{shrinking.tightest()}" == "[0..1, 1..3, 2..4, 3..5, 5..6]"
  expect shrinking.longest() == Stretch { start: 1, end: 3 }
  expect shrinking.shortest() == Stretch { start: 0, end: 1 }

  growing = stretches.find(positions, Scripted { direction: :growing, triggers })
  expect "{growing.tightest()}" == "[0..2, 1..4, 2..5, 4..6]"
  expect growing.longest() == Stretch { start: 0, end: 6 }
  expect growing.shortest() == Stretch { start: 0, end: 2 }
}

test "an empty list has no stretches" {
  found = stretches.find(List<Int>(), Scripted { direction: each(Direction.all), triggers: [] })
  expect found.longest() is none and found.shortest() is none
  expect found.tightest().is_empty() and found.count() == 0
}

data NoBlanks {}
data Blank {}

NoBlanks is Condition {
  fn direction(self) -> Direction { :shrinking }
  fn empty_window(edit self) {}

  fn enter(edit self, item: Char) fails Blank {
    if item == ' ' { fail Blank {} }
  }

  fn leave(edit self, _item: Char) {}
  fn holds(self) -> Bool { true }
}

test "a condition's own failure reaches the caller" {
  expect stretches.find("ab".char_list(), NoBlanks {}).qualifies(0, 2)
  expect stretches.find("ab ".char_list(), NoBlanks {}) fails Blank {}
}
