// If a user's own condition keeps missing readings from a ready-made one, a search finds what
// checking every stretch without them would.

part of proved

// This is proved for each type of condition that the functions below give it.
fn search_with_holes<V, C: Copy + Condition of V>(readings: [V?], inner: C) -> Stretches
    fails C.Failure {
  proved require inner.is_specified()
  claim fails == readings.any(reading => reading is some(value) and inner.refuses(value))
  claim if succeeds {
    agrees(result, readings, part => inner.is_met_by(present(part)))
  }

  // Calling `first_of` has its claims about `find_first` proved for this condition too.
  condition = SkipMissing<V, C> { inner }
  _ = first_of(readings, condition)
  find(readings, condition)
}

pub fn steady_with_holes(readings: [Int?], limit: Int) -> Stretches {
  claim agrees(result, readings, part => limit >= 0 and is_within(present(part), limit))

  search_with_holes(readings, stretches.spread_at_most(limit))
}

pub fn swinging_with_holes(readings: [Int?], limit: Int) -> Stretches {
  claim agrees(result, readings, part => limit <= 0 or not is_within(present(part), limit - 1))

  search_with_holes(readings, stretches.spread_at_least(limit))
}

pub fn others_with_holes(
  numbers: [Int?],
  names: [Text?],
  total: Total,
  kinds: Distinct<Int>,
  no_repeats: AllDistinct<Text>,
  required: Required<Text>,
) {
  _ = (search_with_holes(names, no_repeats), search_with_holes(names, required))
  _ = (search_with_holes(numbers, kinds), search_with_holes(numbers, total))
}

// Neither search panics with a spread, wherever the holes are.
pub fn search_spreads_with_holes(readings: [Int?], inner: Spread) {
  condition = SkipMissing<Int, Spread> { inner }
  _ = (search(readings, condition), search_first(readings, condition))
}
