// The best stretch by a measure.

part of stretches

import hint

// The longest stretch that qualifies. Ties go to the earlier start, and then to more items.
pub fn Ranking.longest(self) -> Stretch? {
  claim if @is_valid() { @is_best(:longest, result, []) }

  @found.best(:longest, @measure)
}

// The shortest stretch that qualifies. Ties go to the earlier start, and then to fewer items.
pub fn Ranking.shortest(self) -> Stretch? {
  claim if @is_valid() { @is_best(:shortest, result, []) }

  @found.best(:shortest, @measure)
}

type Goal = longest | shortest

// The answer is what checking every stretch would give, leaving out those that share an item with
// a chosen one.
spec fn Ranking.is_best(self, goal: Goal, answer: Stretch?, chosen: [Stretch]) -> Bool {
  (if answer is some(best) { @is_available(best, chosen) } else { true }) and every other: Stretch {
    not @is_available(other, chosen) or (answer is some(best) and @is_as_good(goal, best, other))
  }
}

spec fn Ranking.is_available(self, stretch: Stretch, chosen: [Stretch]) -> Bool {
  @has(stretch)
    and every taken in chosen { taken.end <= stretch.start or stretch.end <= taken.start }
}

spec fn Ranking.is_as_good(self, goal: Goal, a: Stretch, b: Stretch) -> Bool {
  a_length = @exact_length(a.start, a.end)
  b_length = @exact_length(b.start, b.end)
  match goal {
    :longest => (-a_length, a.start, -a.end) <= (-b_length, b.start, -b.end)
    :shortest => (a_length, a.start, a.end) <= (b_length, b.start, b.end)
  }
}

// The best stretch from one start. A lower score is better.
type Candidate { score: i128, stretch: Stretch }

fn Candidate.new(goal: Goal, stretch: Stretch, length: i128) -> Candidate {
  match goal {
    :longest => Candidate { score: -length, stretch }
    :shortest => Candidate { score: length, stretch }
  }
}

// The one scan behind every `longest` and `shortest`. It takes a measure and not a Ranking, so that
// a Stretches needn't be copied into one. It's inline, so that each loop is built for its own goal.
inline fn Stretches.best(self, goal: Goal, measure: Measure) -> Stretch? {
  // Times and costs only give a length to a stretch that's inside the list.
  spec is_measurable = measure is :items or @is_valid()

  proved require measure.is_valid_for(@item_count())
  claim if is_measurable { @is_best_before(goal, measure, result, @item_count()) }

  var best: Candidate? = none
  for start in 0..@item_count() {
    invariant if best is some(held) { held.score == measure.rank(goal, held.stretch).0 }
    invariant if is_measurable { @is_best_before(goal, measure, best?.stretch, start) }

    stretch = @best_from(goal, start) else continue
    candidate = Candidate(goal, stretch, measure.length(stretch))

    // The starts come in order, so a tie goes to the earlier one.
    if best is some(held) and held.score <= candidate.score { continue }
    hint.cold_path()  // A new best is rare. Without this, the scan takes up to 45% longer.
    best = candidate
  }

  best?.stretch
}

// The best stretch that qualifies, has this start and ends no later than the limit. By every
// measure, a stretch never gets shorter as it gains items, so that's the first end or the last.
inline fn Stretches.best_from(
  self,
  goal: Goal,
  start: Int,
  limit: Int = Int.max_value(),
) -> Stretch? {
  first_end = @first_end(start)
  last_end = min(@last_end(start), limit)
  if first_end > last_end { return none }

  end = match goal {
    :longest => last_end
    :shortest => first_end
  }

  Stretch { start, end }
}
