// What `find` returns, and the questions that it answers.

part of stretches

// The items at `items[start..end]`. A stretch is never empty.
pub data Stretch { start: Size, end: Size } where start < end

pub fn Stretch.size(self) -> Int { @end - @start }

Stretch is Shown {
  fn text(self) -> Text { "{@start}..{@end}" }
}

// The stretches of a list that meet a condition. It doesn't keep the list or the condition.
//
// `turns[start]` is the first end at which the verdict on `items[start..end]` has turned, or one
// more than the number of items if it never does.
pub type Stretches { direction: Direction, turns: List<Int> }

// The number of items that were searched.
pub fn Stretches.item_count(self) -> Size { @turns.size }

// Whether `items[start..end]` is a stretch that meets the condition.
pub fn Stretches.qualifies(self, start: Int, end: Int) -> Bool {
  0 <= start < @turns.size and @first_end(start) <= end <= @last_end(start)
}

// The stretches that qualify from a start have every end from `first_end` to `last_end`. If there
// are none, `first_end` is one more than `last_end`.
fn Stretches.first_end(self, start: Int) -> Int {
  match @direction {
    :shrinking => start + 1
    :growing => @turns[start]
  }
}

fn Stretches.last_end(self, start: Int) -> Int {
  match @direction {
    :shrinking => @turns[start] - 1
    :growing => @turns.size
  }
}
