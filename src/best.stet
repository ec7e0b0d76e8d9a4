// The best stretch by a measure.

part of stretches

// The longest stretch that qualifies. Ties go to the earlier start, and then to more items.
pub fn Ranking.longest(self) -> Stretch? { @best(:longest) }

// The shortest stretch that qualifies. Ties go to the earlier start, and then to fewer items.
pub fn Ranking.shortest(self) -> Stretch? { @best(:shortest) }

type Goal = longest | shortest

// The best stretch from one start. A lower score is better.
type Candidate { score: i128, stretch: Stretch }

fn is_ahead(a: Candidate, b: Candidate) -> Bool {
  (a.score, a.stretch.start) < (b.score, b.stretch.start)
}

fn Ranking.best(self, goal: Goal) -> Stretch? {
  size = @found.item_count()
  var best: Candidate? = none
  for start in 0..size {
    candidate = @best_from(goal, start, size) else continue
    if best is some(held) and is_ahead(held, candidate) { continue }
    best = candidate
  }

  best?.stretch
}

// The best stretch that qualifies, has this start and ends no later than the limit. By every
// measure, a stretch never gets shorter as it gains items, so that's the first end or the last.
fn Ranking.best_from(self, goal: Goal, start: Int, limit: Int) -> Candidate? {
  first_end = @found.first_end(start)
  last_end = min(@found.last_end(start), limit)
  if first_end > last_end { return none }

  match goal {
    :longest => {
      stretch = Stretch { start, end: last_end }
      Candidate { score: -@length(stretch), stretch }
    }
    :shortest => {
      stretch = Stretch { start, end: first_end }
      Candidate { score: @length(stretch), stretch }
    }
  }
}
