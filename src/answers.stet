// What `find` returns, and the questions that it answers.

part of stretches

// The items at `items[start..end]`. A stretch is never empty.
pub data Stretch { start: Size, end: Size } where start < end

pub fn Stretch.size(self) -> Int { @end - @start }

Stretch is Shown {
  fn text(self) -> Text { "{@start}..{@end}" }
}

// The stretches of a list that meet a condition. It doesn't keep the list or the condition.
//
// `turns[start]` is the first end at which the verdict on `items[start..end]` has turned, or one
// more than the number of items if it never does.
pub type Stretches { direction: Direction, turns: List<Int> }

// The number of items that were searched.
pub fn Stretches.item_count(self) -> Size { @turns.size }

// Whether `items[start..end]` is a stretch that meets the condition.
pub fn Stretches.qualifies(self, start: Int, end: Int) -> Bool {
  0 <= start < @turns.size and @first_end(start) <= end <= @last_end(start)
}

// The longest stretch that qualifies, or the earliest of those that tie.
pub fn Stretches.longest(self) -> Stretch? {
  var best: Stretch? = none
  for start in 0..@turns.size {
    candidate = @longest_from(start) else continue
    if best is some(held) and held.size() >= candidate.size() { continue }
    best = candidate
  }

  best
}

// The shortest stretch that qualifies, or the earliest of those that tie.
pub fn Stretches.shortest(self) -> Stretch? {
  var best: Stretch? = none
  for start in 0..@turns.size {
    candidate = @shortest_from(start) else continue
    if best is some(held) and held.size() <= candidate.size() { continue }
    best = candidate
  }

  best
}

// How far a stretch from this start can go and meet a shrinking condition, or how far it has to go
// to meet a growing one. It's none if no stretch from there qualifies.
pub fn Stretches.reach(self, start: Int) -> Stretch? {
  require 0 <= start < @item_count()

  match @direction {
    :shrinking => @longest_from(start)
    :growing => @shortest_from(start)
  }
}

// The stretches that only just qualify, earliest first. For a growing condition they can't lose an
// item at either end, and for a shrinking one they can't gain one.
pub fn Stretches.tightest(self) -> List<Stretch> {
  var tightest = List<Stretch>()
  for start in 0..@turns.size {
    // A reach is tight at its end already, so only its start is in question.
    stretch = @reach(start) else continue
    moved_start = match @direction {
      :shrinking => start - 1
      :growing => start + 1
    }

    if not @qualifies(moved_start, stretch.end) { tightest.push(stretch) }
  }

  tightest
}

// How many stretches qualify. An Int wouldn't do, since 2^32 items have too many stretches for one.
pub fn Stretches.count(self) -> i128 {
  var count: i128 = 0
  for start in 0..@turns.size { count += @last_end(start) - @first_end(start) + 1 }
  count
}

fn Stretches.longest_from(self, start: Int) -> Stretch? {
  if @first_end(start) > @last_end(start) { return none }
  Stretch { start, end: @last_end(start) }
}

fn Stretches.shortest_from(self, start: Int) -> Stretch? {
  if @first_end(start) > @last_end(start) { return none }
  Stretch { start, end: @first_end(start) }
}

// The stretches that qualify from a start have every end from `first_end` to `last_end`. If there
// are none, `first_end` is one more than `last_end`.
fn Stretches.first_end(self, start: Int) -> Int {
  match @direction {
    :shrinking => start + 1
    :growing => @turns[start]
  }
}

fn Stretches.last_end(self, start: Int) -> Int {
  match @direction {
    :shrinking => @turns[start] - 1
    :growing => @turns.size
  }
}
