// The index of the claims about whole calls. They're only here for their proofs, and the package's
// users can't import them.

// Each of these parts proves one rule. A proof covers only the types that it's given, so functions
// are named RULE_for_CONDITION, as in `no_panics_for_spread`.
part proved/answers     // Which stretches qualify.
part proved/first       // The first stretch.
part proved/refusals    // The amount and the position that a refusal names.
part proved/panics      // Every call ends without a panic.
part proved/missing     // Skipping missing readings.
part proved/empty       // The verdicts on no items.
part proved/directions  // Which conditions are shrinking, and which growing.
part proved/order       // One pass.
part proved/rankings    // The best and the best few, by time and by cost.

// These have the items and the conditions that several of them use.
part proved/shared/deliveries
part proved/shared/combinations
part proved/shared/skip_missing

import ./stretches {
  AllDistinct, Combined, Condition, Direction, Distinct, NegativeAmount, OfField, Ranking, Required,
  Spread, Stretch, Stretches, Total,
}
import ./stretches { distinct_count, find, find_first, values_of }
