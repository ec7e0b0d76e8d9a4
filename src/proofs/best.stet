// What stays true as `best` goes through the starts.

part of stretches

// Of two stretches, the better has the lower rank. Its first part is a candidate's score.
spec fn Measure.rank(self, goal: Goal, stretch: Stretch) -> (Int, Int, Int) {
  length = @exact_length(stretch.start, stretch.end)
  match goal {
    :longest => (-length, stretch.start, -stretch.end)
    :shortest => (length, stretch.start, stretch.end)
  }
}

// The answer is the best of the stretches that qualify and start before the position.
spec fn Stretches.is_best_before(
  self,
  goal: Goal,
  measure: Measure,
  answer: Stretch?,
  position: Int,
) -> Bool {
  opaque

  (if answer is some(best) { best.start < position and @has(best) } else { true })
    and every other: Stretch {
      not (other.start < position and @has(other))
        or (answer is some(best) and measure.rank(goal, best) <= measure.rank(goal, other))
    }
}
