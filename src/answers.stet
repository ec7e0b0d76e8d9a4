// What `find` returns, and the questions that it answers.

part of stretches

// The items at `items[start..end]`. A stretch is never empty.
pub data Stretch { start: Size, end: Size } where start < end

// How many items it has.
pub fn Stretch.size(self) -> Int {
  claim result == range_list(@start, @end).size

  @end - @start
}

Stretch is Shown {
  fn text(self) -> Text { "{@start}..{@end}" }
}

// The stretches of a list that meet a condition. It doesn't keep the list or the condition.
//
// `turns[start]` is the first end at which the verdict on `items[start..end]` has turned, or one
// more than the number of items if it never does.
pub type Stretches { direction: Direction, turns: List<Int> }

// `find` claims this of its result. If it were a claim on the type, every importer would have to
// prove `find` again for each of its own conditions.
pub spec fn Stretches.is_valid(self) -> Bool {
  never_falls(@turns) and every start, turn in @turns { start < turn <= @turns.size + 1 }
}

spec fn never_falls(values: [Int]) -> Bool {
  every later in 0..values.size {
    every earlier in 0..later { values[earlier] <= values[later] }
  }
}

// The number of items that were searched.
pub fn Stretches.item_count(self) -> Size { @turns.size }

// Whether `items[start..end]` is a stretch that meets the condition.
pub fn Stretches.qualifies(self, start: Int, end: Int) -> Bool {
  claim if @is_valid() and result { 0 <= start < end <= @item_count() }

  0 <= start < @turns.size and @first_end(start) <= end <= @last_end(start)
}

// The longest stretch that qualifies, or the earliest of those that tie.
pub fn Stretches.longest(self) -> Stretch? {
  claim if result is some(found) { @has(found) }
  claim every other: Stretch {
    if @has(other) {
      result is some(found) and (-found.size(), found.start) <= (-other.size(), other.start)
    }
  }

  @best(:longest, :items)
}

// The shortest stretch that qualifies, or the earliest of those that tie.
pub fn Stretches.shortest(self) -> Stretch? {
  claim if result is some(found) { @has(found) }
  claim every other: Stretch {
    if @has(other) {
      result is some(found) and (found.size(), found.start) <= (other.size(), other.start)
    }
  }

  @best(:shortest, :items)
}

// How far a stretch from this start can go and meet a shrinking condition, or how far it has to go
// to meet a growing one. It's none if no stretch from there qualifies.
pub fn Stretches.reach(self, start: Int) -> Stretch? {
  require 0 <= start < @item_count()
  claim if result is some(found) { found.start == start and @has(found) }
  claim every end: Int {
    if @qualifies(start, end) {
      result is some(found)
        and if @direction == :shrinking { end <= found.end } else { found.end <= end }
    }
  }

  match @direction {
    :shrinking => @best_from(:longest, start)
    :growing => @best_from(:shortest, start)
  }
}

// The stretches that only just qualify, earliest first. For a growing condition they can't lose an
// item at either end, and for a shrinking one they can't gain one.
pub fn Stretches.tightest(self) -> List<Stretch> {
  claim if @is_valid() {
    every stretch: Stretch { result.has(stretch) == @is_tightest(stretch) }
  }

  claim every at in 1..result.size { result[at - 1].start < result[at].start }

  var tightest = List<Stretch>()
  for start in 0..@turns.size {
    invariant if @is_valid() {
      every stretch: Stretch {
        tightest.has(stretch) == (stretch.start < start and @is_tightest(stretch))
      }
    }

    // A reach is tight at its end already, so only its start is in question.
    stretch = @reach(start) else continue
    moved_start = match @direction {
      :shrinking => start - 1
      :growing => start + 1
    }

    if not @qualifies(moved_start, stretch.end) { tightest.push(stretch) }
  }

  tightest
}

// How many stretches qualify. An Int wouldn't do, since 2^32 items have too many stretches for one.
pub fn Stretches.count(self) -> i128 {
  claim if @is_valid() { result == @count_before(@item_count()) }

  var count: i128 = 0
  for start in 0..@turns.size {
    proof if @is_valid() { count_of_ends(self, start, @item_count() + 1) }
    count += @last_end(start) - @first_end(start) + 1
  }

  count
}

pub spec fn Stretches.has(self, stretch: Stretch) -> Bool { @qualifies(stretch.start, stretch.end) }

// The stretch qualifies, and no other that does is around it (shrinking) or inside it (growing).
pub spec fn Stretches.is_tightest(self, stretch: Stretch) -> Bool {
  @has(stretch) and every other: Stretch {
    is_rival = match @direction {
      :shrinking => other.start <= stretch.start and stretch.end <= other.end
      :growing => stretch.start <= other.start and other.end <= stretch.end
    }

    if is_rival and @has(other) { other == stretch } else { true }
  }
}

// How many stretches qualify and start before this position, counted one by one.
pub spec fn Stretches.count_before(self, position: Int) -> Int {
  range_list(0, position)
    .sum(start => range_list(0, @item_count() + 1).count(end => @qualifies(start, end)))
}

// The stretches that qualify from a start have every end from `first_end` to `last_end`. If there
// are none, `first_end` is one more than `last_end`.
fn Stretches.first_end(self, start: Int) -> Int {
  match @direction {
    :shrinking => start + 1
    :growing => @turns[start]
  }
}

fn Stretches.last_end(self, start: Int) -> Int {
  match @direction {
    :shrinking => @turns[start] - 1
    :growing => @turns.size
  }
}
