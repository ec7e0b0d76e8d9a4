// If a user's own condition keeps missing readings from a ready-made one, a search finds what
// checking every stretch without them would.

part of proved

// This is proved for each type of condition that the functions below give it.
fn skips_missing<V, C: Copy + Condition of V>(readings: [V?], inner: C) -> Stretches
    fails C.Failure {
  proved require inner.is_specified()
  claim fails == readings.any(reading => reading is some(value) and inner.refuses(value))
  claim if succeeds {
    agrees(result, readings, part => inner.is_met_by(present(part)))
  }

  // Calling `first_tightest` has its claims about `find_first` proved for this condition too.
  condition = SkipMissing<V, C> { inner }
  _ = first_tightest(readings, condition)
  find(readings, condition)
}

pub fn skips_missing_for_total(amounts: [Int?], total: Total) { _ = skips_missing(amounts, total) }

pub fn skips_missing_for_spread_at_most(readings: [Int?], limit: Int) -> Stretches {
  claim agrees(result, readings, part => limit >= 0 and is_within(present(part), limit))

  skips_missing(readings, stretches.spread_at_most(limit))
}

pub fn skips_missing_for_spread_at_least(readings: [Int?], limit: Int) -> Stretches {
  claim agrees(result, readings, part => limit <= 0 or not is_within(present(part), limit - 1))

  skips_missing(readings, stretches.spread_at_least(limit))
}

pub fn skips_missing_for_distinct(keys: [Int?], kinds: Distinct<Int>) {
  _ = skips_missing(keys, kinds)
}

pub fn skips_missing_for_all_distinct(keys: [Text?], no_repeats: AllDistinct<Text>) {
  _ = skips_missing(keys, no_repeats)
}

pub fn skips_missing_for_required(keys: [Text?], required: Required<Text>) {
  _ = skips_missing(keys, required)
}
