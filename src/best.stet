// The best stretch by a measure.

part of stretches

// The longest stretch that qualifies. Ties go to the earlier start, and then to more items.
pub fn Ranking.longest(self) -> Stretch? {
  claim if @is_valid() { @is_best(:longest, result, []) }

  @found.best(:longest, @measure)
}

// The shortest stretch that qualifies. Ties go to the earlier start, and then to fewer items.
pub fn Ranking.shortest(self) -> Stretch? {
  claim if @is_valid() { @is_best(:shortest, result, []) }

  @found.best(:shortest, @measure)
}

type Goal = longest | shortest

// The answer is what checking every stretch would give, leaving out those that share an item with
// a chosen one.
spec fn Ranking.is_best(self, goal: Goal, answer: Stretch?, chosen: [Stretch]) -> Bool {
  (if answer is some(best) { @is_available(best, chosen) } else { true }) and every other: Stretch {
    not @is_available(other, chosen) or (answer is some(best) and @is_as_good(goal, best, other))
  }
}

spec fn Ranking.is_available(self, stretch: Stretch, chosen: [Stretch]) -> Bool {
  @has(stretch)
    and every taken in chosen { taken.end <= stretch.start or stretch.end <= taken.start }
}

spec fn Ranking.is_as_good(self, goal: Goal, a: Stretch, b: Stretch) -> Bool {
  a_length = @exact_length(a.start, a.end)
  b_length = @exact_length(b.start, b.end)
  match goal {
    :longest => (-a_length, a.start, -a.end) <= (-b_length, b.start, -b.end)
    :shortest => (a_length, a.start, a.end) <= (b_length, b.start, b.end)
  }
}

// The best stretch from one start. A lower score is better.
type Candidate { score: i128, stretch: Stretch }

fn Goal.score(self, length: i128) -> i128 {
  match self {
    :longest => -length
    :shortest => length
  }
}

// The one scan behind every `longest` and `shortest`. It takes a measure and not a Ranking, so that
// a Stretches needn't be copied into one. It's inline, so that each loop is built for its own goal.
inline fn Stretches.best(self, goal: Goal, measure: Measure) -> Stretch? {
  // Times and costs only give a length to a stretch that's inside the list.
  spec is_measurable = measure is :items or @is_valid()

  proved require measure.is_valid_for(@item_count())
  claim if is_measurable { @is_best_before(goal, measure, result, @item_count()) }

  var best: Candidate? = none
  for start in 0..@item_count() {
    invariant if best is some(held) { held.score == measure.rank(goal, held.stretch).0 }
    invariant if is_measurable { @is_best_before(goal, measure, best?.stretch, start) }

    end = @best_end(goal, start) else continue
    score = goal.score(measure.length(start, end))

    // The starts come in order, so a tie goes to the earlier one. Only a new best is made into a
    // Stretch, since making one for each start takes up to 45% longer.
    if best is some(held) and held.score <= score { continue }
    best = Candidate { score, stretch: Stretch { start, end } }
  }

  best?.stretch
}

const no_limit = Int.max_value()

// The best stretch that qualifies, has this start and ends no later than the limit.
inline fn Stretches.best_from(self, goal: Goal, start: Int, limit: Int = no_limit) -> Stretch? {
  Stretch { start, end: try @best_end(goal, start, limit) }
}

// By every measure, a stretch never gets shorter as it gains items, so the best end is the first
// or the last.
inline fn Stretches.best_end(self, goal: Goal, start: Int, limit: Int = no_limit) -> Int? {
  first_end = @first_end(start)
  last_end = min(@last_end(start), limit)
  if first_end > last_end { return none }

  match goal {
    :longest => last_end
    :shortest => first_end
  }
}
