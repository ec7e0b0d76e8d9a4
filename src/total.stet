// Conditions on the total of a stretch's amounts.

part of stretches

// The amounts add up to no more than the limit. It stays true as a stretch shrinks.
pub fn total_at_most(limit: Int) -> Total { Total { limit: :at_most(limit) } }

// The amounts add up to the limit or more. It stays true as a stretch grows.
pub fn total_at_least(limit: Int) -> Total { Total { limit: :at_least(limit) } }

// An i128 holds the total of any list of Ints.
pub type Total { limit: Limit, total: i128 = 0, entered: Int = 0 }

// The first negative amount in the list. With one, a total could fall as a stretch grows, and a
// single pass would miss stretches. Its position counts the amounts that the total was given since
// it was emptied. That's its position in the list, unless your own condition does otherwise.
pub data NegativeAmount { position: Int, amount: Int }

NegativeAmount is Shown {
  fn text(self) -> LogLine {
    "a total can't include the negative amount {@amount}, at position {@position}"
  }
}

pub Total is Condition {
  fn direction(self) -> Direction { @limit.direction() }
  fn empty_window(edit self) { self = Total { limit: @limit } }

  fn enter(edit self, item: Int) fails NegativeAmount {
    if item < 0 { fail NegativeAmount { position: @entered, amount: item } }
    @total += item
    @entered += 1
  }

  fn leave(edit self, item: Int) { @total -= item }
  fn holds(self) -> Bool { @limit.admits(@total) }
  fn may_refuse(self, item: Int) -> Bool { item < 0 }

  spec fn is_met_by(self, stretch: [Int]) -> Bool { @limit.is_met_by(stretch.sum()) }
  spec fn refuses(self, item: Int) -> Bool { item < 0 }
  spec fn skim_finds(self, item: Int) -> Bool { item < 0 }

  // The last two parts are why the total can't overflow.
  spec fn summarizes(self, window: [Int]) -> Bool {
    @total == window.sum() and window.all(amount => amount >= 0) and 0 <= @total <= (@entered << 63)
  }

  spec fn has_counted(self, entered: Int, _left: Int) -> Bool { @entered == entered }
  spec fn is_specified(self) -> Bool { true }
}
