// Conditions on how many of each key a stretch has to have.

part of stretches

// Each of the map's keys comes at least as often as the map says, and other keys don't matter. It
// stays true as a stretch grows.
pub fn counts_at_least<K: Key + Copy + Owned>(required: Map<K, Int>) -> Required<K> {
  claim result.summarizes([])
  claim every stretch: [K] {
    result.is_met_by(stretch) == every key, count in required { stretch.count_of(key) >= count }
  }

  var quotas = Map<K, Quota>()
  for key, count in required {
    invariant every other: K {
      (quotas.get(other)?.required else 0)
        == if _rest.has(other) { 0 } else { max(required.get(other) else 0, 0) }
    }

    if count > 0 { quotas[key] = Quota { required: count } }
  }

  Required { keys_short: quotas.size, quotas }
}

// Every one of these keys is there, in any order. One that's listed twice has to come twice. It
// stays true as a stretch grows.
pub fn contains_all<K: Key + Copy + Owned>(keys: [K]) -> Required<K> {
  claim result.summarizes([])
  claim every stretch: [K] {
    result.is_met_by(stretch) == every key in keys { stretch.count_of(key) >= keys.count_of(key) }
  }

  var required = Map<K, Int>()
  for at, key in keys {
    invariant every other: K { (required.get(other) else 0) == keys[..at].count_of(other) }

    required.increment(key)
  }

  counts_at_least(required)
}

// `keys_short` counts the quotas that the window doesn't meet.
pub type Required<K: Key + Copy + Owned> { quotas: Map<K, Quota>, keys_short: Int }

// How many of a key the window has to have, and how many it has.
type Quota { required: Positive, present: Int = 0 }
type Positive = Int where it > 0

pub Required<K> is Condition {
  fn direction(self) -> Direction { :growing }

  fn empty_window(edit self) {
    for _, edit quota in @quotas { quota.present = 0 }
    @keys_short = @quotas.size
  }

  fn enter(edit self, item: K) {
    edit quota = @quotas.get(item) else return
    quota.present += 1
    if quota.present == quota.required { @keys_short -= 1 }
  }

  fn leave(edit self, item: K) {
    edit quota = @quotas.get(item) else return
    if quota.present == quota.required { @keys_short += 1 }
    quota.present -= 1
  }

  fn holds(self) -> Bool { @keys_short == 0 }

  spec fn is_met_by(self, stretch: [K]) -> Bool {
    every key, quota in @quotas { stretch.count_of(key) >= quota.required }
  }

  spec fn summarizes(self, window: [K]) -> Bool {
    @keys_short == @quotas.values().count(quota => quota.present < quota.required)
      and every key, quota in @quotas { quota.present == window.count_of(key) }
  }

  spec fn is_specified(self) -> Bool { true }
}
