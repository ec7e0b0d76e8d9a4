// A limit on a measure that can only rise as a stretch grows, such as a total or a spread.

part of stretches

type Limit = at_most(Int) | at_least(Int)

fn Limit.direction(self) -> Direction {
  match self {
    :at_most(_) => :shrinking
    :at_least(_) => :growing
  }
}

fn Limit.admits(self, measure: i128) -> Bool {
  match self {
    :at_most(most) => measure <= most
    :at_least(least) => measure >= least
  }
}

spec fn Limit.is_met_by(self, measure: Int) -> Bool {
  match self {
    :at_most(most) => measure <= most
    :at_least(least) => measure >= least
  }
}
