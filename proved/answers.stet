// `find` gives just the stretches that meet the condition, whose meaning each claim spells out.

part of proved

// The stretches that qualify are just those that pass the test.
spec fn agrees<T: Exact>(found: Stretches, items: [T], passes: fn([T]) -> Bool) -> Bool {
  found.is_valid() and found.item_count() == items.size and every end in 1..=items.size {
    every start in 0..end { found.qualifies(start, end) == passes(items[start..end]) }
  }
}

pub fn right_stretches_for_total_at_most(amounts: [Int], limit: Int) -> Stretches {
  claim fails == amounts.any(amount => amount < 0)
  claim if succeeds { agrees(result, amounts, part => part.sum() <= limit) }

  find(amounts, stretches.total_at_most(limit))
}

pub fn right_stretches_for_total_at_least(amounts: [Int], limit: Int) -> Stretches {
  claim fails == amounts.any(amount => amount < 0)
  claim if succeeds { agrees(result, amounts, part => part.sum() >= limit) }

  find(amounts, stretches.total_at_least(limit))
}

pub fn right_stretches_for_spread_at_most(values: [Int], limit: Int) -> Stretches {
  claim agrees(result, values, part => every a in part {
    every b in part { a - b <= limit }
  })

  find(values, stretches.spread_at_most(limit))
}

pub fn right_stretches_for_spread_at_least(values: [Int], limit: Int) -> Stretches {
  claim agrees(result, values, part => any a in part {
    any b in part { a - b >= limit }
  })

  find(values, stretches.spread_at_least(limit))
}

pub fn right_stretches_for_distinct_at_most(keys: [Text], limit: Int) -> Stretches {
  claim agrees(result, keys, part => distinct_count(part) <= limit)

  find(keys, stretches.distinct_at_most<Text>(limit))
}

pub fn right_stretches_for_distinct_at_least(keys: [Int], limit: Int) -> Stretches {
  claim agrees(result, keys, part => distinct_count(part) >= limit)

  find(keys, stretches.distinct_at_least<Int>(limit))
}

pub fn right_stretches_for_all_distinct(keys: [Text]) -> Stretches {
  claim agrees(result, keys, part => part.all_distinct(key => key))

  find(keys, stretches.all_distinct<Text>())
}

pub fn right_stretches_for_counts_at_least(keys: [Int], required: Map<Int, Int>) -> Stretches {
  claim agrees(result, keys, part => every key, count in required { part.count_of(key) >= count })

  find(keys, stretches.counts_at_least(required))
}

pub fn right_stretches_for_contains_all(keys: [Text], wanted: [Text]) -> Stretches {
  claim agrees(result, keys, part => every key in wanted {
    part.count_of(key) >= wanted.count_of(key)
  })

  find(keys, stretches.contains_all(wanted))
}

pub fn right_stretches_for_both_shrinking(amounts: [Int], total: Int, kinds: Int) -> Stretches {
  claim fails == amounts.any(amount => amount < 0)
  claim if succeeds {
    agrees(result, amounts, part => part.sum() <= total and distinct_count(part) <= kinds)
  }

  find(
    amounts,
    stretches.both(stretches.total_at_most(total), stretches.distinct_at_most<Int>(kinds)),
  )
}

pub fn right_stretches_for_either_growing(amounts: [Int], total: Int, kinds: Int) -> Stretches {
  claim fails == amounts.any(amount => amount < 0)
  claim if succeeds {
    agrees(result, amounts, part => part.sum() >= total or distinct_count(part) >= kinds)
  }

  find(
    amounts,
    stretches.either(stretches.total_at_least(total), stretches.distinct_at_least<Int>(kinds)),
  )
}

pub fn right_stretches_for_both_growing(amounts: [Int], total: Int, kinds: Int) -> Stretches {
  claim fails == amounts.any(amount => amount < 0)
  claim if succeeds {
    agrees(result, amounts, part => part.sum() >= total and distinct_count(part) >= kinds)
  }

  find(
    amounts,
    stretches.both(stretches.total_at_least(total), stretches.distinct_at_least<Int>(kinds)),
  )
}

pub fn right_stretches_for_either_shrinking(amounts: [Int], total: Int, kinds: Int) -> Stretches {
  claim fails == amounts.any(amount => amount < 0)
  claim if succeeds {
    agrees(result, amounts, part => part.sum() <= total or distinct_count(part) <= kinds)
  }

  find(
    amounts,
    stretches.either(stretches.total_at_most(total), stretches.distinct_at_most<Int>(kinds)),
  )
}

pub fn right_stretches_for_nested_shrinking(
  amounts: [Int],
  total: Int,
  kinds: Int,
  gap: Int,
) -> Stretches {
  claim fails == amounts.any(amount => amount < 0)
  claim if succeeds {
    agrees(
      result,
      amounts,
      part => (part.sum() <= total or distinct_count(part) <= kinds)
        and (is_within(part, gap) or part.all_distinct(key => key)),
    )
  }

  small = stretches.either(stretches.total_at_most(total), stretches.distinct_at_most<Int>(kinds))
  steady = stretches.either(stretches.spread_at_most(gap), stretches.all_distinct<Int>())
  find(amounts, stretches.both(small, steady))
}

pub fn right_stretches_for_nested_growing(
  amounts: [Int],
  total: Int,
  kinds: Int,
  wanted: Int,
) -> Stretches {
  claim fails == amounts.any(amount => amount < 0)
  claim if succeeds {
    agrees(
      result,
      amounts,
      part => part.has(wanted) or (part.sum() >= total and distinct_count(part) >= kinds),
    )
  }

  large = stretches.both(stretches.total_at_least(total), stretches.distinct_at_least<Int>(kinds))
  find(amounts, stretches.either(stretches.contains_all([wanted]), large))
}

spec fn is_within(values: [Int], gap: Int) -> Bool {
  every a in values {
    every b in values { a - b <= gap }
  }
}

pub fn right_stretches_for_total_of_field(deliveries: [Delivery], limit: Int) -> Stretches {
  claim fails == deliveries.any(delivery => delivery.kilos < 0)
  claim if succeeds { agrees(result, deliveries, run => weight(run) <= limit) }

  find(deliveries, at_most_kilos(limit))
}

// README.md's example, "every part and at least 100 kg".
pub fn right_stretches_for_two_fields(
  deliveries: [Delivery],
  wanted: [Text],
  limit: Int,
) -> Stretches {
  claim fails == deliveries.any(delivery => delivery.kilos < 0)
  claim if succeeds {
    agrees(result, deliveries, run => has_parts(run, wanted) and weight(run) >= limit)
  }

  has_every_part = stretches.contains_all(wanted).of(part_name)
  prove every run: [Delivery] { has_every_part.is_met_by(run) == has_parts(run, wanted) } by {
    prove values_of(part_name, run) == run.map(part_name)
  }

  find(deliveries, stretches.both(has_every_part, at_least_kilos(limit)))
}
