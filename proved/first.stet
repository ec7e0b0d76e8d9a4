// `find_first` gives the first of the tightest stretches, and refuses what `find` does.

part of proved

// This is proved for each type of condition that the functions below give it.
fn first_tightest<C: Copy + Condition>(items: [C.Item], condition: C) -> Stretch? fails C.Failure {
  proved require condition.is_specified()
  claim fails == items.any(item => condition.refuses(item))
  claim if succeeds and find(items, condition) returns found and found.tightest() returns tightest {
    result == tightest.first()
  }

  first = find_first(items, condition)
  proof if find(items, condition) returns found and found.tightest() returns tightest {
    stretches.leads_the_tightest(condition, items, first, found, tightest)
  }

  first
}

pub fn first_tightest_for_total(amounts: [Int], total: Total) { _ = first_tightest(amounts, total) }

pub fn first_tightest_for_spread(values: [Int], spread: Spread) {
  _ = first_tightest(values, spread)
}

pub fn first_tightest_for_distinct(keys: [Int], kinds: Distinct<Int>) {
  _ = first_tightest(keys, kinds)
}

pub fn first_tightest_for_all_distinct(keys: [Text], no_repeats: AllDistinct<Text>) {
  _ = first_tightest(keys, no_repeats)
}

pub fn first_tightest_for_required(keys: [Text], required: Required<Text>) {
  _ = first_tightest(keys, required)
}

pub fn first_tightest_for_pair(amounts: [Int], total: Total, kinds: Distinct<Int>) {
  _ = first_tightest(amounts, stretches.both(total, kinds))
  _ = first_tightest(amounts, stretches.either(total, kinds))
}

pub fn first_tightest_for_deep_total(
  amounts: [Int],
  required: Required<Int>,
  spread: Spread,
  total: Total,
) {
  _ = first_tightest(amounts, build_deep(required, spread, total))
}

pub fn first_tightest_for_total_of_field(deliveries: [Delivery], total: Total) {
  _ = first_tightest(deliveries, total.of(kilos))
}

pub fn first_tightest_for_two_fields(
  deliveries: [Delivery],
  required: Required<Text>,
  total: Total,
) {
  _ = first_tightest(deliveries, stretches.both(required.of(part_name), total.of(kilos)))
}

// The rest say what comes first in plain terms, without the help of `find`.

// The answer passes the test, and none that does starts sooner, or as soon and goes further.
spec fn starts_soonest<T: Exact>(answer: Stretch?, items: [T], passes: fn([T]) -> Bool) -> Bool {
  (if answer is some(it) { it.end <= items.size and passes(items[it.start..it.end]) } else { true })
    and every end in 1..=items.size {
      every start in 0..end {
        not passes(items[start..end])
          or (answer is some(it) and (it.start, -it.end) <= (start, -end))
      }
    }
}

// The answer passes the test, and none that does ends sooner, or as soon and starts later.
spec fn ends_soonest<T: Exact>(answer: Stretch?, items: [T], passes: fn([T]) -> Bool) -> Bool {
  (if answer is some(it) { it.end <= items.size and passes(items[it.start..it.end]) } else { true })
    and every end in 1..=items.size {
      every start in 0..end {
        not passes(items[start..end])
          or (answer is some(it) and (it.end, -it.start) <= (end, -start))
      }
    }
}

pub fn starts_soonest_for_total_at_most(amounts: [Int], limit: Int) -> Stretch? {
  claim fails == amounts.any(amount => amount < 0)
  claim if succeeds { starts_soonest(result, amounts, part => part.sum() <= limit) }

  find_first(amounts, stretches.total_at_most(limit))
}

pub fn ends_soonest_for_contains_all(parts: [Text], wanted: [Text]) -> Stretch? {
  claim ends_soonest(result, parts, run => every part in wanted {
    run.count_of(part) >= wanted.count_of(part)
  })

  find_first(parts, stretches.contains_all(wanted))
}

pub fn starts_soonest_for_total_of_field(deliveries: [Delivery], limit: Int) -> Stretch? {
  claim fails == deliveries.any(delivery => delivery.kilos < 0)
  claim if succeeds {
    starts_soonest(result, deliveries, run => weight(run) <= limit)
  }

  find_first(deliveries, at_most_kilos(limit))
}
