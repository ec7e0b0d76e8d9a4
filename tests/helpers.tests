// The generated types, fields and conditions that several test files share.

import stretches { Condition, Direction, NegativeAmount, Total }

// Any amount or cost that isn't refused.
pub type Amount = Int where it >= 0

pub type Digit = Int where 0 <= it <= 9

// With so few values, a short list has many repeats.
pub type UpToFive = Int where 0 <= it <= 5

pub fn doubled(amount: Int) -> Int { 2 * amount }

// A user's own condition around a total. It passes on every amount but the skipped one, if any.
pub data Budget { total: Total, skipped: Int? = none }

pub Budget is Condition {
  fn direction(self) -> Direction { @total.direction() }
  fn empty_window(edit self) { @total.empty_window() }

  fn enter(edit self, amount: Int) fails NegativeAmount {
    if amount != @skipped { @total.enter(amount) }
  }

  fn leave(edit self, amount: Int) {
    if amount != @skipped { @total.leave(amount) }
  }

  fn holds(self) -> Bool { @total.holds() }
}
