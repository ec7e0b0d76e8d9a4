// This file is only here for its proofs, and the package's users can't import it. Each function
// calls `find` with a ready-made condition, and claims in plain terms which stretches qualify.

import ./stretches { Stretches, distinct_count, find }

// The stretches that qualify are just those that pass the test.
spec fn agrees<T: Exact>(found: Stretches, items: [T], passes: fn([T]) -> Bool) -> Bool {
  found.is_valid() and found.item_count() == items.size and every end in 1..=items.size {
    every start in 0..end { found.qualifies(start, end) == passes(items[start..end]) }
  }
}

pub fn total_at_most(amounts: [Int], limit: Int) -> Stretches {
  claim fails == amounts.any(amount => amount < 0)
  claim if succeeds { agrees(result, amounts, part => part.sum() <= limit) }

  find(amounts, stretches.total_at_most(limit))
}

pub fn total_at_least(amounts: [Int], limit: Int) -> Stretches {
  claim fails == amounts.any(amount => amount < 0)
  claim if succeeds { agrees(result, amounts, part => part.sum() >= limit) }

  find(amounts, stretches.total_at_least(limit))
}

pub fn spread_at_most(values: [Int], limit: Int) -> Stretches {
  claim agrees(result, values, part => every a in part {
    every b in part { a - b <= limit }
  })

  find(values, stretches.spread_at_most(limit))
}

pub fn spread_at_least(values: [Int], limit: Int) -> Stretches {
  claim agrees(result, values, part => any a in part {
    any b in part { a - b >= limit }
  })

  find(values, stretches.spread_at_least(limit))
}

pub fn counts_at_least(keys: [Int], required: Map<Int, Int>) -> Stretches {
  claim agrees(result, keys, part => every key, count in required { part.count_of(key) >= count })

  find(keys, stretches.counts_at_least(required))
}

pub fn contains_all(keys: [Text], wanted: [Text]) -> Stretches {
  claim agrees(result, keys, part => every key in wanted {
    part.count_of(key) >= wanted.count_of(key)
  })

  find(keys, stretches.contains_all(wanted))
}

pub fn distinct_at_most(keys: [Text], limit: Int) -> Stretches {
  claim agrees(result, keys, part => distinct_count(part) <= limit)

  find(keys, stretches.distinct_at_most<Text>(limit))
}

pub fn distinct_at_least(keys: [Int], limit: Int) -> Stretches {
  claim agrees(result, keys, part => distinct_count(part) >= limit)

  find(keys, stretches.distinct_at_least<Int>(limit))
}

pub fn all_distinct(keys: [Text]) -> Stretches {
  claim agrees(result, keys, part => part.all_distinct(key => key))

  find(keys, stretches.all_distinct<Text>())
}

pub fn both_shrinking(amounts: [Int], total: Int, kinds: Int) -> Stretches {
  claim fails == amounts.any(amount => amount < 0)
  claim if succeeds {
    agrees(result, amounts, part => part.sum() <= total and distinct_count(part) <= kinds)
  }

  find(
    amounts,
    stretches.both(stretches.total_at_most(total), stretches.distinct_at_most<Int>(kinds)),
  )
}

pub fn either_growing(amounts: [Int], total: Int, kinds: Int) -> Stretches {
  claim fails == amounts.any(amount => amount < 0)
  claim if succeeds {
    agrees(result, amounts, part => part.sum() >= total or distinct_count(part) >= kinds)
  }

  find(
    amounts,
    stretches.either(stretches.total_at_least(total), stretches.distinct_at_least<Int>(kinds)),
  )
}
