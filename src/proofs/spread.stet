// Why an Extreme's first contender is the window's highest or lowest value.

part of stretches

spec fn Extreme.summarizes(self, window: [Int]) -> Bool {
  @contenders.items() == contenders_of(@side, window)
}

spec fn contenders_of(side: Side, window: [Int]) -> [Int] {
  claim (result.size > 0) == (window.size > 0)
  claim every contender in result { window.has(contender) }
  claim every value in window { not outranks(side, value, result[0]) }

  first = window.first() else return []
  later = contenders_of(side, window[1..])
  if later.size > 0 and outranks(side, later[0], first) { later } else { [first] + later }
}

spec fn outranks(side: Side, value: Int, other: Int) -> Bool {
  if side == :high { value > other } else { value < other }
}

// A new value knocks out the contenders from `kept` on, and joins the rest.
proof fn contenders_after_entry(side: Side, window: [Int], value: Int, kept: Int) {
  spec before = contenders_of(side, window)

  require 0 <= kept <= before.size
  require every at in kept..before.size { outranks(side, value, before[at]) }
  require kept == 0 or not outranks(side, value, before[kept - 1])

  claim contenders_of(side, window + [value]) == before[..kept] + [value]

  if window.size == 0 { return }
  later = contenders_of(side, window[1..])
  if later.size > 0 and outranks(side, later[0], window[0]) {
    contenders_after_entry(side, window[1..], value, kept)
  } else {
    contenders_after_entry(side, window[1..], value, max(kept - 1, 0))
  }
}
