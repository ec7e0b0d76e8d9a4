// Applies a condition on plain values to items of the user's own type.

part of stretches

// The same condition, on what a named function reads from each item, as in
// `total_at_most(500).of(grams)`. The function is called as an item enters, and again as it leaves.
// `find_first` may also call it to look for a refusal.
pub fn Condition.of<Self, T>(take self, take field: fn(T) -> Self.Item) -> OfField<T, Self> {
  Mapped { inner: self, field }
}

pub type OfField<T, C: Condition> = Mapped<T, C.Item, C>

// With V as a parameter, the members are proved for each program's own types and fields. Without
// it, Stet tries to prove them once for all, and there a spec member can't call `field`.
pub type Mapped<T, V, C: Condition of V> { inner: C, field: fn(T) -> V }

pub Mapped<T, V, C> is Condition {
  fn direction(self) -> Direction {
    direction = @inner.direction()
    proof if @is_specified() { field_keeps_to(self, direction) }
    direction
  }

  fn empty_window(edit self) { @inner.empty_window() }

  fn enter(edit self, item: T) fails C.Failure {
    value = read_field(@field, item)

    // The inner window gains the value just as this one gains the item.
    proof value_joins(@field, item, value)
    @inner.enter(value)
  }

  fn leave(edit self, item: T) {
    value = read_field(@field, item)
    proof value_joins(@field, item, value)
    @inner.leave(value)
  }

  fn holds(self) -> Bool { @inner.holds() }

  fn may_refuse(self, item: T) -> Bool {
    // A pair with a total skims this condition too. If it can't refuse anything, then its field,
    // which may be slow or panic, isn't read past the first stretch.
    if C.Failure is nothing { return false }
    @inner.may_refuse(read_field(@field, item))
  }

  spec fn is_met_by(self, stretch: [T]) -> Bool { @inner.is_met_by(values_of(@field, stretch)) }

  // `enter` doesn't return if an item has no value, so it may as well count as refused.
  spec fn refuses(self, item: T) -> Bool {
    value_of(@field, item).size == 0 or @inner.refuses(value_of(@field, item)[0])
  }

  // Unlike `refuses`, this leaves out an item that has no value, which `may_refuse` may not read.
  spec fn skim_finds(self, item: T) -> Bool {
    value_of(@field, item).size > 0 and @inner.skim_finds(value_of(@field, item)[0])
  }

  spec fn summarizes(self, window: [T]) -> Bool {
    values = values_of(@field, window)
    values.size == window.size and @inner.summarizes(values)
  }

  spec fn has_counted(self, entered: Int, left: Int) -> Bool { @inner.has_counted(entered, left) }
  spec fn is_specified(self) -> Bool { @inner.is_specified() }
}

// A claim can only ask whether a named function returns, so every read goes through this one.
fn read_field<T, V>(field: fn(T) -> V, item: T) -> V { field(item) }

// `items.map(field)`, without the items on which `field` would panic or never end. With a plain
// `map`, an importer's proofs would fail unless each of its fields was proved to return.
pub spec fn values_of<T, V>(field: fn(T) -> V, items: [T]) -> [V] {
  opaque

  items.flat_map(item => value_of(field, item))
}

spec fn value_of<T, V>(field: fn(T) -> V, item: T) -> [V] {
  opaque

  claim result.size <= 1

  if read_field(field, item) returns value { return [value] }
  []
}
