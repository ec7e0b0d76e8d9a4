// Conditions on how many of each key a stretch has to have.

part of stretches

// Each of the map's keys comes at least as often as the map says, and other keys don't matter. It
// stays true as a stretch grows.
pub fn counts_at_least<K: Key + Copy + Owned>(take required: Map<K, Int>) -> Required<K> {
  claim result.is_specified()
  claim every stretch: [K] {
    result.is_met_by(stretch) == every key, count in old required { stretch.count_of(key) >= count }
  }

  var shortfalls = take required
  shortfalls.retain((_, count) => count > 0)
  Required { required: proof_only(shortfalls), keys_short: shortfalls.size, shortfalls }
}

// Every one of these keys is there, in any order. One that's listed twice has to come twice. It
// stays true as a stretch grows.
pub fn contains_all<K: Key + Copy + Owned>(keys: [K]) -> Required<K> {
  claim result.is_specified()
  claim every stretch: [K] {
    result.is_met_by(stretch) == every key in keys { stretch.count_of(key) >= keys.count_of(key) }
  }

  var required = Map<K, Int>()
  for at, key in keys {
    invariant every other: K { (required.get(other) else 0) == keys[..at].count_of(other) }

    required.increment(key)
  }

  counts_at_least(required)
}

// A shortfall is how many more of a key the window needs, and is negative if it has some to spare.
// `keys_short` counts those above zero.
pub type Required<K: Key + Copy + Owned> {
  required: ProofOnly<Map<K, Int>>,
  shortfalls: Map<K, Int>,
  keys_short: Int,
}

pub Required<K> is Condition {
  fn direction(self) -> Direction { :growing }

  fn enter(edit self, item: K) {
    edit shortfall = @shortfalls.get(item) else return
    shortfall -= 1
    if shortfall == 0 { @keys_short -= 1 }
  }

  fn leave(edit self, item: K) {
    edit shortfall = @shortfalls.get(item) else return
    if shortfall == 0 { @keys_short += 1 }
    shortfall += 1
  }

  fn holds(self) -> Bool { @keys_short == 0 }

  spec fn is_met_by(self, stretch: [K]) -> Bool {
    every key, count in @required { stretch.count_of(key) >= count }
  }

  spec fn summarizes(self, window: [K]) -> Bool {
    @keys_short == @shortfalls.values().count(shortfall => shortfall > 0)
      and (every key: K { @shortfalls.has(key) == @required.has(key) })
      and every key, count in @required {
        @shortfalls.get(key) is some(shortfall) and shortfall == count - window.count_of(key)
      }
  }
}
