// The claims on a Ranking ask that it's valid, and speak of its own stretches and lengths. These go
// all the way from a user's lists to the answer, in plain terms.

part of proved

spec fn has_few_kinds(faults: [Text], limit: Int, period: Stretch) -> Bool {
  period.end <= faults.size and distinct_count(faults[period.start..period.end]) <= limit
}

pub fn longest_by_time_for_distinct_at_most(faults: [Text], times: [Int], limit: Int) -> Stretch? {
  claim if succeeds and result is some(best) { has_few_kinds(faults, limit, best) }
  claim every other: Stretch {
    if succeeds and has_few_kinds(faults, limit, other) {
      result is some(best)
        and (times[best.end - 1] - times[best.start], -best.start, best.end)
          >= (times[other.end - 1] - times[other.start], -other.start, other.end)
    }
  }

  right_stretches_for_distinct_at_most(faults, limit).by_time(times).longest()
}

spec fn has_many_kinds(parts: [Int], limit: Int, run: Stretch) -> Bool {
  run.end <= parts.size and distinct_count(parts[run.start..run.end]) >= limit
}

spec fn overlap(a: Stretch, b: Stretch) -> Bool { max(a.start, b.start) < min(a.end, b.end) }

// No delivery is counted twice. A run is only left out because it overlaps one that's reported, or
// because the report is full of runs that cost no more.
pub fn cheapest_few_for_distinct_at_least(
  parts: [Int],
  costs: [Int],
  limit: Int,
  up_to: Size,
) -> List<Stretch> {
  claim if succeeds {
    result.size <= up_to and every run in result { has_many_kinds(parts, limit, run) }
  }

  claim if succeeds {
    every at, run in result {
      every earlier in 0..at { not overlap(run, result[earlier]) }
    }
  }

  claim every other: Stretch {
    if succeeds
        and has_many_kinds(parts, limit, other)
        and result.all(run => not overlap(run, other)) {
      result.size == up_to and every run in result {
        costs[run.start..run.end].sum() <= costs[other.start..other.end].sum()
      }
    }
  }

  right_stretches_for_distinct_at_least(parts, limit).by_cost(costs).shortest_few(up_to)
}
