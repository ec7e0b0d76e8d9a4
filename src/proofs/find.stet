// What stays true as `find` moves its window.

part of stretches

spec fn are_turns_up_to(turns: [Int], end: Int) -> Bool {
  turns.size <= end and never_falls(turns) and every start, turn in turns { start < turn <= end }
}

spec fn has_turned<C: Condition>(
  rule: C,
  direction: Direction,
  items: [C.Item],
  start: Int,
  end: Int,
) -> Bool {
  0 <= start < end <= items.size and direction.has_turned(rule.is_met_by(items[start..end]))
}

// The window is `items[turns.size..end]`. The turns so far are right, and no start that's still in
// the window turned before this end.
spec fn is_on_track<C: Condition>(
  rule: C,
  direction: Direction,
  items: [C.Item],
  window: C,
  turns: [Int],
  end: Int,
) -> Bool {
  turns.size <= end <= items.size
    and window.summarizes(items[turns.size..end])
    and (every at in 0..end { not rule.refuses(items[at]) })
    and (every start, turn in turns { has_turned(rule, direction, items, start, turn) })
    and (every start, turn in turns { not has_turned(rule, direction, items, start, turn - 1) })
    and every start in turns.size..end { not has_turned(rule, direction, items, start, end - 1) }
}

proof fn stays_turned<C: Condition>(
  rule: C,
  direction: Direction,
  items: [C.Item],
  start: Int,
  end: Int,
  outer_start: Int,
  outer_end: Int,
) {
  require 0 <= outer_start <= start < end <= outer_end <= items.size
  require keeps_to(rule, direction), every at in 0..outer_end { not rule.refuses(items[at]) }
  claim if has_turned(rule, direction, items, start, end) {
    has_turned(rule, direction, items, outer_start, outer_end)
  }

  // The inner stretch is part of the outer one, which is all that `keeps_to` needs.
  outer = items[outer_start..outer_end]
  prove identical(outer[start - outer_start..end - outer_start], items[start..end])
  prove not outer.any(item => rule.refuses(item))
  unfold keeps_to(rule, direction)
}

// At the end of the pass, a stretch has turned just if it gets as far as its start's turn.
proof fn turns_settle<C: Condition>(
  rule: C,
  direction: Direction,
  items: [C.Item],
  window: C,
  turns: [Int],
  start: Int,
  end: Int,
) {
  require keeps_to(rule, direction), are_turns_up_to(turns, items.size)
  require is_on_track(rule, direction, items, window, turns, items.size)
  require not has_turned(rule, direction, items, turns.size, items.size)
  require 0 <= start < end <= items.size
  claim has_turned(rule, direction, items, start, end)
    == (start < turns.size and end >= turns[start])

  // Each case compares the stretch with one whose verdict the pass saw.
  if start >= turns.size {
    stays_turned(rule, direction, items, start, end, turns.size, items.size)
  } else if end >= turns[start] {
    stays_turned(rule, direction, items, start, turns[start], start, end)
  } else {
    stays_turned(rule, direction, items, start, end, start, turns[start] - 1)
  }
}
