// Conditions on a stretch's spread, which is its highest value minus its lowest. With no values,
// the spread is 0, as it is with one.

part of stretches

// The spread is no more than the limit. It stays true as a stretch shrinks.
pub fn spread_at_most(limit: Int) -> Spread { Spread { limit: :at_most(limit) } }

// The spread is the limit or more. It stays true as a stretch grows.
pub fn spread_at_least(limit: Int) -> Spread { Spread { limit: :at_least(limit) } }

pub type Spread {
  limit: Limit,
  highest: Extreme = Extreme { side: :high },
  lowest: Extreme = Extreme { side: :low },
}

pub Spread is Condition {
  fn direction(self) -> Direction { @limit.direction() }
  fn empty_window(edit self) { self = Spread { limit: @limit } }

  fn enter(edit self, item: Int) {
    @highest.enter(item)
    @lowest.enter(item)
  }

  fn leave(edit self, item: Int) {
    @highest.leave(item)
    @lowest.leave(item)
  }

  fn holds(self) -> Bool {
    is_empty = @highest.is_empty() and @lowest.is_empty()
    @limit.admits(if is_empty { 0 } else { i128(@highest.value()) - @lowest.value() })
  }

  spec fn is_met_by(self, stretch: [Int]) -> Bool {
    if stretch.size == 0 { return @limit.is_met_by(0) }
    match @limit {
      :at_most(most) => every a in stretch {
        every b in stretch { a - b <= most }
      }
      :at_least(least) => any a in stretch {
        any b in stretch { a - b >= least }
      }
    }
  }

  spec fn summarizes(self, window: [Int]) -> Bool {
    @highest.side == :high
      and @lowest.side == :low
      and @highest.summarizes(window)
      and @lowest.summarizes(window)
  }

  spec fn is_specified(self) -> Bool { true }
}

type Side = high | low

fn Side.beats(self, value: Int, other: Int) -> Bool {
  match self {
    :high => value > other
    :low => value < other
  }
}

// The window's highest or lowest value. The contenders are the values that no later one beats, in
// the order that they entered, so the first is the extreme and the next takes over when it leaves.
type Extreme { side: Side, contenders: Deque<Int> = Deque() }

fn Extreme.enter(edit self, value: Int) {
  claim every window: [Int] {
    if (old self).summarizes(window) { @summarizes(window + [value]) }
  } by {
    contenders_after_entry(@side, window, value, @contenders.size - 1)
  }

  spec before = @contenders.items()

  // An equal value has to stay, since each one that leaves takes a contender with it.
  while @contenders.last() is some(last) and @side.beats(value, last) {
    decreases @contenders.size
    invariant @contenders.size <= before.size and @contenders.items() == before[..@contenders.size]
    invariant every at in @contenders.size..before.size { @side.beats(value, before[at]) }

    @contenders.pop_back()
  }

  @contenders.push_back(value)
}

fn Extreme.leave(edit self, value: Int) {
  claim every rest: [Int] {
    if (old self).summarizes([value] + rest) { @summarizes(rest) }
  }

  if @contenders[0] == value { @contenders.pop_front() }
}

fn Extreme.is_empty(self) -> Bool { @contenders.is_empty() }
fn Extreme.value(self) -> Int { @contenders[0] }
