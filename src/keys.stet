// Conditions on which keys a stretch has.

part of stretches

// There are no more different keys than the limit. It stays true as a stretch shrinks.
pub fn distinct_at_most<K: Key + Copy + Owned>(limit: Int) -> Distinct<K> {
  Distinct { limit: :at_most(limit), tally: Tally {} }
}

// There are at least this many different keys. It stays true as a stretch grows.
pub fn distinct_at_least<K: Key + Copy + Owned>(limit: Int) -> Distinct<K> {
  Distinct { limit: :at_least(limit), tally: Tally {} }
}

pub type Distinct<K: Key + Copy + Owned> { limit: Limit, tally: Tally<K> }

pub Distinct<K> is Condition {
  fn direction(self) -> Direction { @limit.direction() }
  fn enter(edit self, item: K) { @tally.add(item) }
  fn leave(edit self, item: K) { @tally.remove(item) }
  fn holds(self) -> Bool { @limit.admits(@tally.counts.size) }
}

// No key comes twice. It stays true as a stretch shrinks.
pub fn all_distinct<K: Key + Copy + Owned>() -> AllDistinct<K> { AllDistinct { tally: Tally {} } }

pub type AllDistinct<K: Key + Copy + Owned> { tally: Tally<K>, size: Int = 0 }

pub AllDistinct<K> is Condition {
  fn direction(self) -> Direction { :shrinking }

  fn enter(edit self, item: K) {
    @tally.add(item)
    @size += 1
  }

  fn leave(edit self, item: K) {
    @tally.remove(item)
    @size -= 1
  }

  fn holds(self) -> Bool { @tally.counts.size == @size }
}

// How often each key is in the window. A key that isn't there has no entry.
type Tally<K: Key + Copy + Owned> { counts: Map<K, Int> = Map() }

fn Tally.add(edit self, key: K) { @counts.increment(key) }

fn Tally.remove(edit self, key: K) {
  edit count = @counts[key]
  count -= 1
  if count == 0 { @counts.swap_remove(key) }
}
