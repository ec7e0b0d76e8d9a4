// Applies a condition on plain values to items of the user's own type.

part of stretches

// The same condition, on what a named function reads from each item, as in
// `total_at_most(500).of(grams)`. The function is called as an item enters, and again as it leaves.
pub fn Condition.of<Self, T>(take self, take field: fn(T) -> Self.Item) -> OfField<T, Self> {
  OfField { inner: self, field }
}

pub type OfField<T, C: Condition> { inner: C, field: fn(T) -> C.Item }

pub OfField<T, C> is Condition {
  fn direction(self) -> Direction { @inner.direction() }
  fn empty_window(edit self) { @inner.empty_window() }
  fn enter(edit self, item: T) fails C.Failure { @inner.enter(@field(item)) }
  fn leave(edit self, item: T) { @inner.leave(@field(item)) }
  fn holds(self) -> Bool { @inner.holds() }
}
