// Combines two conditions into one, which can be combined again.

part of stretches

// A stretch has to meet the first condition and the second.
pub fn both<A: Condition, B: Condition of A.Item>(take first: A, take second: B) -> Combined<A, B>
    fails MixedDirections {
  claim fails == ((old first).direction() != (old second).direction())
  claim if succeeds { result.direction() == (old first).direction() }

  combine(:both, first, second)
}

// A stretch has to meet the first condition or the second, and may meet both.
pub fn either<A: Condition, B: Condition of A.Item>(take first: A, take second: B) -> Combined<A, B>
    fails MixedDirections {
  claim fails == ((old first).direction() != (old second).direction())
  claim if succeeds { result.direction() == (old first).direction() }

  combine(:either, first, second)
}

fn combine<A: Condition, B: Condition of A.Item>(
  needs: Needs,
  take first: A,
  take second: B,
) -> Combined<A, B> fails MixedDirections {
  if first.direction() != second.direction() { fail MixedDirections {} }
  Combined { needs, direction: first.direction(), first, second }
}

type Needs = both | either

pub type Combined<A: Condition, B: Condition of A.Item> {
  needs: Needs,
  direction: Direction,
  first: A,
  second: B,
}

// One condition stays true as a stretch shrinks, and the other as it grows. Together their verdict
// could turn twice as a stretch gets longer, and a single pass would miss stretches.
pub data MixedDirections {}

MixedDirections is Shown {
  fn text(self) -> LogLine { "a shrinking condition can't be combined with a growing one" }
}

pub Combined<A, B> is Condition {
  fn direction(self) -> Direction { @direction }

  fn empty_window(edit self) {
    @first.empty_window()
    @second.empty_window()
  }

  fn enter(edit self, item: A.Item) fails A.Failure | B.Failure {
    @first.enter(item)
    @second.enter(item)
  }

  fn leave(edit self, item: A.Item) {
    @first.leave(item)
    @second.leave(item)
  }

  fn holds(self) -> Bool {
    match @needs {
      :both => @first.holds() and @second.holds()
      :either => @first.holds() or @second.holds()
    }
  }

  fn may_refuse(self, item: A.Item) -> Bool { @first.may_refuse(item) or @second.may_refuse(item) }

  spec fn is_met_by(self, stretch: [A.Item]) -> Bool {
    match @needs {
      :both => @first.is_met_by(stretch) and @second.is_met_by(stretch)
      :either => @first.is_met_by(stretch) or @second.is_met_by(stretch)
    }
  }

  spec fn refuses(self, item: A.Item) -> Bool { @first.refuses(item) or @second.refuses(item) }

  spec fn skim_finds(self, item: A.Item) -> Bool {
    @first.skim_finds(item) or @second.skim_finds(item)
  }

  spec fn summarizes(self, window: [A.Item]) -> Bool {
    @first.summarizes(window)
      and @second.summarizes(window)
      and keeps_to(@first, @direction)
      and keeps_to(@second, @direction)
  }

  spec fn has_counted(self, entered: Int, left: Int) -> Bool {
    @first.has_counted(entered, left) and @second.has_counted(entered, left)
  }

  spec fn is_specified(self) -> Bool {
    @first.is_specified()
      and @second.is_specified()
      and keeps_to(@first, @direction)
      and keeps_to(@second, @direction)
  }
}
