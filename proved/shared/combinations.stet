// Combined conditions that have a total in them. The claims about these ask that they're specified,
// and each function here shows that a real one is.

part of proved

pub type Nested = Combined<Combined<Total, Distinct<Int>>, Combined<Spread, AllDistinct<Int>>>
pub type DeepTotal = Combined<Required<Int>, Combined<Spread, Total>>

pub fn build_pair(kinds: Distinct<Int>, total: Total) -> Combined<Distinct<Int>, Total> {
  claim if succeeds { result.is_specified() }

  stretches.both(kinds, total)
}

pub fn build_nested(
  total: Total,
  kinds: Distinct<Int>,
  spread: Spread,
  no_repeats: AllDistinct<Int>,
) -> Nested {
  claim if succeeds { result.is_specified() }

  stretches.both(stretches.either(total, kinds), stretches.both(spread, no_repeats))
}

pub fn build_deep(required: Required<Int>, spread: Spread, total: Total) -> DeepTotal {
  claim if succeeds { result.is_specified() }

  stretches.either(required, stretches.both(spread, total))
}
