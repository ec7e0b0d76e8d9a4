// The best stretch by a measure.

part of stretches

// The longest stretch that qualifies. Ties go to the earlier start, and then to more items.
pub fn Ranking.longest(self) -> Stretch? {
  claim if @is_valid() { @is_best(:longest, result, []) }

  @best(:longest)
}

// The shortest stretch that qualifies. Ties go to the earlier start, and then to fewer items.
pub fn Ranking.shortest(self) -> Stretch? {
  claim if @is_valid() { @is_best(:shortest, result, []) }

  @best(:shortest)
}

type Goal = longest | shortest

// The answer is what checking every stretch would give, leaving out those that share an item with
// a chosen one.
spec fn Ranking.is_best(self, goal: Goal, answer: Stretch?, chosen: [Stretch]) -> Bool {
  (if answer is some(best) { @is_available(best, chosen) } else { true }) and every other: Stretch {
    not @is_available(other, chosen) or (answer is some(best) and @is_as_good(goal, best, other))
  }
}

spec fn Ranking.is_available(self, stretch: Stretch, chosen: [Stretch]) -> Bool {
  @has(stretch)
    and every taken in chosen { taken.end <= stretch.start or stretch.end <= taken.start }
}

spec fn Ranking.is_as_good(self, goal: Goal, a: Stretch, b: Stretch) -> Bool {
  a_length = @exact_length(a.start, a.end)
  b_length = @exact_length(b.start, b.end)
  match goal {
    :longest => (-a_length, a.start, -a.end) <= (-b_length, b.start, -b.end)
    :shortest => (a_length, a.start, a.end) <= (b_length, b.start, b.end)
  }
}

// The best stretch from one start. A lower score is better.
type Candidate { score: i128, stretch: Stretch }

fn is_ahead(a: Candidate, b: Candidate) -> Bool {
  (a.score, a.stretch.start) < (b.score, b.stretch.start)
}

fn Ranking.best(self, goal: Goal) -> Stretch? {
  claim if @is_valid() { @is_best(goal, result, []) }

  size = @found.item_count()
  var best: Candidate? = none
  for start in 0..size {
    invariant if best is some(held) { held.stretch.start < start and @is_candidate(goal, held) }
    invariant every other: Stretch {
      if @is_valid() and other.start < start and @has(other) {
        best is some(held) and @is_as_good(goal, held.stretch, other)
      }
    }

    candidate = @best_from(goal, start, size) else continue
    if best is some(held) and is_ahead(held, candidate) { continue }
    best = candidate
  }

  best?.stretch
}

// The best stretch that qualifies, has this start and ends no later than the limit. By every
// measure, a stretch never gets shorter as it gains items, so that's the first end or the last.
fn Ranking.best_from(self, goal: Goal, start: Int, limit: Int) -> Candidate? {
  claim if result is some(best) {
    @is_candidate(goal, best) and best.stretch.start == start and best.stretch.end <= limit
  }

  claim every other: Stretch {
    if @is_valid() and other.start == start and other.end <= limit and @has(other) {
      result is some(best) and @is_as_good(goal, best.stretch, other)
    }
  }

  first_end = @found.first_end(start)
  last_end = min(@found.last_end(start), limit)
  if first_end > last_end { return none }

  match goal {
    :longest => {
      stretch = Stretch { start, end: last_end }
      Candidate { score: -@length(stretch), stretch }
    }
    :shortest => {
      stretch = Stretch { start, end: first_end }
      Candidate { score: @length(stretch), stretch }
    }
  }
}

spec fn Ranking.is_candidate(self, goal: Goal, candidate: Candidate) -> Bool {
  stretch = candidate.stretch
  length = @exact_length(stretch.start, stretch.end)
  @has(stretch) and match goal {
    :longest => candidate.score == -length
    :shortest => candidate.score == length and stretch.end == @found.first_end(stretch.start)
  }
}
