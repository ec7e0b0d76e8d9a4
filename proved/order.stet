// Each item enters the window at most once and leaves it at most once, in order. A `Watcher` panics
// at any other call, and these functions are proved never to panic.

part of proved

// Its items are the positions in the list. It holds for the windows in `verdicts`, which may be any
// at all, so it stands for every condition.
pub type Watcher { direction: Direction, verdicts: Set<(Int, Int)>, start: Int, end: Int }

Watcher is Condition {
  fn direction(self) -> Direction { @direction }

  fn empty_window(edit self) {
    @start = 0
    @end = 0
  }

  fn enter(edit self, item: Int) {
    if item != @end { panic("an item entered twice or out of order") }
    @end += 1
  }

  fn leave(edit self, item: Int) {
    if item != @start or @start >= @end { panic("an item left twice or out of order") }
    @start += 1
  }

  fn holds(self) -> Bool {
    if @start >= @end { panic("asked about an empty window") }
    @verdicts.has((@start, @end))
  }

  spec fn has_counted(self, entered: Int, left: Int) -> Bool { @end == entered and @start == left }
}

pub fn watch(size: Size, watcher: Watcher) {
  claim never panics

  _ = find(List.filled_by(size, at => at), watcher)
}

pub fn watch_nested(size: Size, condition: Combined<Watcher, Combined<Watcher, Watcher>>) {
  claim never panics

  _ = find(List.filled_by(size, at => at), condition)
}

pub data Row { position: Int }

fn position(row: Row) -> Int { row.position }

pub fn watch_field(size: Size, watcher: Watcher) {
  claim never panics

  _ = find(List.filled_by(size, at => Row { position: at }), watcher.of(position))
}
