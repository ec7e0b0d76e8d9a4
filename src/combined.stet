// Combines two conditions into one, which can be combined again.

part of stretches

// A stretch has to meet the first condition and the second.
pub fn both<A: Condition, B: Condition of A.Item>(take first: A, take second: B) -> Combined<A, B>
    fails MixedDirections {
  combine(:both, first, second)
}

// A stretch has to meet the first condition or the second, and may meet both.
pub fn either<A: Condition, B: Condition of A.Item>(take first: A, take second: B) -> Combined<A, B>
    fails MixedDirections {
  combine(:either, first, second)
}

fn combine<A: Condition, B: Condition of A.Item>(
  needs: Needs,
  take first: A,
  take second: B,
) -> Combined<A, B> fails MixedDirections {
  if first.direction() != second.direction() { fail MixedDirections {} }
  Combined { needs, first, second }
}

type Needs = both | either

pub type Combined<A: Condition, B: Condition of A.Item> { needs: Needs, first: A, second: B }

// One condition stays true as a stretch shrinks, and the other as it grows. Together their verdict
// could turn twice as a stretch gets longer, and a single pass would miss stretches.
pub data MixedDirections {}

MixedDirections is Shown {
  fn text(self) -> LogLine { "a shrinking condition can't be combined with a growing one" }
}

pub Combined<A, B> is Condition {
  fn direction(self) -> Direction { @first.direction() }

  fn enter(edit self, item: A.Item) fails A.Failure | B.Failure {
    @first.enter(item)
    @second.enter(item)
  }

  fn leave(edit self, item: A.Item) {
    @first.leave(item)
    @second.leave(item)
  }

  fn holds(self) -> Bool {
    match @needs {
      :both => @first.holds() and @second.holds()
      :either => @first.holds() or @second.holds()
    }
  }
}
