// Conditions on which keys a stretch has.

part of stretches

// There are no more different keys than the limit. It stays true as a stretch shrinks.
pub fn distinct_at_most<K: Key + Copy + Owned>(limit: Int) -> Distinct<K> {
  Distinct { limit: :at_most(limit), tally: Tally {} }
}

// There are at least this many different keys. It stays true as a stretch grows.
pub fn distinct_at_least<K: Key + Copy + Owned>(limit: Int) -> Distinct<K> {
  Distinct { limit: :at_least(limit), tally: Tally {} }
}

pub type Distinct<K: Key + Copy + Owned> { limit: Limit, tally: Tally<K> }

pub Distinct<K> is Condition {
  fn direction(self) -> Direction {
    prove every outer: [K] {
      every end in 1..=outer.size {
        every start in 0..end { distinct_count(outer[start..end]) <= distinct_count(outer) }
      }
    } by {
      part_has_fewer_keys(outer, start, end)
    }

    @limit.direction()
  }

  fn empty_window(edit self) { @tally = Tally {} }
  fn enter(edit self, item: K) { @tally.add(item) }
  fn leave(edit self, item: K) { @tally.remove(item) }
  fn holds(self) -> Bool { @limit.admits(@tally.counts.size) }

  spec fn is_met_by(self, stretch: [K]) -> Bool { @limit.is_met_by(distinct_count(stretch)) }
  spec fn summarizes(self, window: [K]) -> Bool { @tally.summarizes(window) }
  spec fn is_specified(self) -> Bool { true }
}

// No key comes twice. It stays true as a stretch shrinks.
pub fn all_distinct<K: Key + Copy + Owned>() -> AllDistinct<K> { AllDistinct { tally: Tally {} } }

pub type AllDistinct<K: Key + Copy + Owned> { tally: Tally<K>, size: Int = 0 }

pub AllDistinct<K> is Condition {
  fn direction(self) -> Direction { :shrinking }
  fn empty_window(edit self) { self = all_distinct<K>() }

  fn enter(edit self, item: K) {
    @tally.add(item)
    @size += 1
  }

  fn leave(edit self, item: K) {
    @tally.remove(item)
    @size -= 1
  }

  fn holds(self) -> Bool { @tally.counts.size == @size }

  spec fn is_met_by(self, stretch: [K]) -> Bool { stretch.all_distinct(key => key) }

  spec fn summarizes(self, window: [K]) -> Bool {
    @tally.summarizes(window) and @size == window.size
  }

  spec fn is_specified(self) -> Bool { true }
}

// How often each key is in the window. A key that isn't there has no entry.
type Tally<K: Key + Copy + Owned> { counts: Map<K, Int> = Map() }

fn Tally.add(edit self, key: K) {
  claim every window: [K] {
    if (old self).summarizes(window) { @summarizes(window + [key]) }
  }

  // This is why the count can't overflow.
  prove every window: [K] {
    if @summarizes(window) { (@counts.get(key) else 0) <= window.size }
  }

  spec before = self
  @counts.get_or_insert(key, 0) += 1

  // The proofs that nothing panics read this body in place of the claim, so they need it as a step.
  prove every window: [K] {
    if before.summarizes(window) { @summarizes(window + [key]) }
  }
}

fn Tally.remove(edit self, key: K) {
  claim every rest: [K] {
    if (old self).summarizes([key] + rest) { @summarizes(rest) }
  }

  spec before = self
  edit count = @counts[key]
  count -= 1
  if count == 0 { @counts.swap_remove(key) }

  // As in `add`, this repeats the claim for the proofs that nothing panics.
  prove every rest: [K] {
    if before.summarizes([key] + rest) { @summarizes(rest) }
  } by {
    first_key_counts_once(key, rest)
  }
}

spec fn Tally.summarizes(self, window: [K]) -> Bool {
  @counts.size == distinct_count(window) and every key: K {
    @counts.has(key) == window.has(key) and (@counts.get(key) else 0) == window.count_of(key)
  }
}

// The number of different keys, with each counted where it first comes.
pub spec fn distinct_count<K: Exact>(keys: [K]) -> Int {
  claim 0 <= result <= keys.size
  claim (result == keys.size) == keys.all_distinct(key => key)

  last = keys.last() else return 0
  before = keys[..keys.size - 1]
  distinct_count(before) + if before.has(last) { 0 } else { 1 }
}
