// What stays true as `find` moves its window.

part of stretches

spec fn are_turns_up_to(turns: [Int], end: Int) -> Bool {
  turns.size <= end and never_falls(turns) and every start, turn in turns { start < turn <= end }
}

spec fn has_turned<C: Condition>(
  rule: C,
  direction: Direction,
  items: [C.Item],
  start: Int,
  end: Int,
) -> Bool {
  0 <= start < end <= items.size and direction.has_turned(rule.is_met_by(items[start..end]))
}

// The window is `items[turns.size..end]`. The turns so far are right, and no start that's still in
// the window turned before this end.
spec fn is_on_track<C: Condition>(
  rule: C,
  direction: Direction,
  items: [C.Item],
  window: C,
  turns: [Int],
  end: Int,
) -> Bool {
  turns.size <= end <= items.size
    and window.summarizes(items[turns.size..end])
    and (every item in items[..end] { not rule.refuses(item) })
    and (every start, turn in turns { has_turned(rule, direction, items, start, turn) })
    and (every start, turn in turns { not has_turned(rule, direction, items, start, turn - 1) })
    and every start in turns.size..end { not has_turned(rule, direction, items, start, end - 1) }
}
