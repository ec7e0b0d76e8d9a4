// A ready-made condition that has no items gives a verdict, and it's the one in README.md.

part of proved

// The claims on `Condition` say that emptying a condition, or having all of its items leave in
// order, meets this `require`. The functions below show that a new one does too.
fn empty_verdict<C: Condition>(condition: C) -> Bool {
  proved require condition.summarizes([])
  claim never panics
  claim terminates
  claim result == condition.is_met_by([])

  condition.holds()
}

// The total, the spread and the number of distinct keys are all 0.
pub fn empty_verdict_for_limits(limit: Int) -> Bool {
  claim result

  empty_verdict(stretches.total_at_most(limit)) == (limit >= 0)
    and empty_verdict(stretches.total_at_least(limit)) == (limit <= 0)
    and empty_verdict(stretches.spread_at_most(limit)) == (limit >= 0)
    and empty_verdict(stretches.spread_at_least(limit)) == (limit <= 0)
    and empty_verdict(stretches.distinct_at_most<Text>(limit)) == (limit >= 0)
    and empty_verdict(stretches.distinct_at_least<Int>(limit)) == (limit <= 0)
}

pub fn empty_verdict_for_keys(wanted: [Text], required: Map<Int, Int>) -> Bool {
  claim result

  empty_verdict(stretches.all_distinct<Text>())
    and empty_verdict(stretches.contains_all(wanted)) == wanted.is_empty()
    and empty_verdict(stretches.counts_at_least(required)) == required.all((_, count) => count <= 0)
}
