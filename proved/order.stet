// Each item enters the window at most once and leaves it at most once, in order. A `Watcher` panics
// at any other call, and these functions are proved never to panic.

part of proved

// Its items are the positions in the list. It holds for the windows in `verdicts`, which may be any
// at all, so it stands for every condition.
type Watcher { direction: Direction, verdicts: Verdicts, start: Int = 0, end: Int = 0 }
pub type Verdicts = Set<(Int, Int)>

Watcher is Condition {
  fn direction(self) -> Direction { @direction }

  // If this forgot the items, a pass could start again and enter them twice.
  fn empty_window(edit self) {
    if @start != 0 or @end != 0 { panic("the pass started again") }
  }

  fn enter(edit self, item: Int) {
    if item != @end { panic("an item entered twice or out of order") }
    @end += 1
  }

  fn leave(edit self, item: Int) {
    if item != @start or @start >= @end { panic("an item left twice or out of order") }
    @start += 1
  }

  fn holds(self) -> Bool {
    if @start >= @end { panic("a search mustn't ask about an empty window") }
    @verdicts.has((@start, @end))
  }

  spec fn has_counted(self, entered: Int, left: Int) -> Bool { @end == entered and @start == left }
}

pub fn one_pass_for_any_condition(size: Size, direction: Direction, verdicts: Verdicts) {
  claim never panics

  _ = find(List.filled_by(size, at => at), Watcher { direction, verdicts })
  _ = find_first(List.filled_by(size, at => at), Watcher { direction, verdicts })
}

pub fn one_pass_for_nested(size: Size, direction: Direction, verdicts: [Verdicts; 3]) {
  claim never panics

  positions = List.filled_by(size, at => at)
  a = Watcher { direction, verdicts: verdicts[0] }
  b = Watcher { direction, verdicts: verdicts[1] }
  c = Watcher { direction, verdicts: verdicts[2] }
  _ = find(positions, stretches.both(a, stretches.either(b, c)))
  _ = find_first(positions, stretches.both(a, stretches.either(b, c)))
  _ = find(positions, stretches.either(a, stretches.both(b, c)))
  _ = find_first(positions, stretches.either(a, stretches.both(b, c)))
  _ = find(positions, stretches.both(a, stretches.both(b, c)))
  _ = find_first(positions, stretches.both(a, stretches.both(b, c)))
  _ = find(positions, stretches.either(a, stretches.either(b, c)))
  _ = find_first(positions, stretches.either(a, stretches.either(b, c)))
}

pub data Row { position: Int }

fn position(row: Row) -> Int { row.position }

pub fn one_pass_for_field(size: Size, direction: Direction, verdicts: Verdicts) {
  claim never panics

  rows = List.filled_by(size, at => Row { position: at })
  _ = find(rows, Watcher { direction, verdicts }.of(position))
  _ = find_first(rows, Watcher { direction, verdicts }.of(position))
}

// It may refuse any item, so beside it `find_first` goes on after its answer is settled.
type Refuser { direction: Direction, refused: Set<Int> }
pub data Refused {}

Refuser is Condition {
  fn direction(self) -> Direction { @direction }
  fn empty_window(edit self) {}

  fn enter(edit self, item: Int) fails Refused {
    if @refused.has(item) { fail Refused {} }
  }

  fn leave(edit self, _item: Int) {}
  fn holds(self) -> Bool { true }
}

pub fn one_pass_for_pair_that_refuses(
  size: Size,
  direction: Direction,
  verdicts: Verdicts,
  refused: Set<Int>,
) {
  claim never panics

  condition = stretches.both(Watcher { direction, verdicts }, Refuser { direction, refused })
  _ = find_first(List.filled_by(size, at => at), condition)
}
