// Each condition has the direction that README.md gives it. That decides what a reach and a
// tightest stretch are, and which pairs are refused. The other claims don't settle it for a
// condition that every stretch meets, or none does, such as `spread_at_least(0)`.

part of proved

pub proof fn upper_limits_are_shrinking(limit: Int) {
  claim stretches.total_at_most(limit).direction() == :shrinking
  claim stretches.spread_at_most(limit).direction() == :shrinking
  claim stretches.distinct_at_most<Text>(limit).direction() == :shrinking
  claim stretches.all_distinct<Text>().direction() == :shrinking
}

pub proof fn lower_limits_are_growing(limit: Int, wanted: [Text], required: Map<Text, Int>) {
  claim stretches.total_at_least(limit).direction() == :growing
  claim stretches.spread_at_least(limit).direction() == :growing
  claim stretches.distinct_at_least<Text>(limit).direction() == :growing
  claim stretches.contains_all(wanted).direction() == :growing
  claim stretches.counts_at_least(required).direction() == :growing
}
