// What `find_first` promises, and what stays true as it moves its window.

part of stretches

// The answer meets the condition, and no stretch that does comes before it. It's none only if no
// stretch does.
pub spec fn is_first<C: Condition>(
  rule: C,
  direction: Direction,
  items: [C.Item],
  answer: Stretch?,
) -> Bool {
  (if answer is some(found) { meets(rule, items, found.start, found.end) } else { true })
    and every end in 1..=items.size {
      every start in 0..end {
        not meets(rule, items, start, end)
          or (answer is some(found) and comes_first(direction, found, start, end))
      }
    }
}

spec fn comes_first(direction: Direction, stretch: Stretch, start: Int, end: Int) -> Bool {
  match direction {
    :shrinking => (stretch.start, -stretch.end) <= (start, -end)
    :growing => (stretch.end, -stretch.start) <= (end, -start)
  }
}

spec fn meets<C: Condition>(rule: C, items: [C.Item], start: Int, end: Int) -> Bool {
  0 <= start < end <= items.size and rule.is_met_by(items[start..end])
}

spec fn has_window<C: Condition>(
  rule: C,
  items: [C.Item],
  window: C,
  start: Int,
  end: Int,
) -> Bool {
  0 <= start <= end <= items.size
    and window.summarizes(items[start..end])
    and every at in 0..end { not rule.refuses(items[at]) }
}

// The window `items[start..end]` hasn't turned. Only items that fail a shrinking condition by
// themselves have left it.
spec fn is_unsettled<C: Condition>(
  rule: C,
  direction: Direction,
  items: [C.Item],
  start: Int,
  end: Int,
) -> Bool {
  0 <= start <= end <= items.size
    and not has_turned(rule, direction, items, start, end)
    and (direction == :shrinking or start == 0)
    and every gone in 0..start { has_turned(rule, direction, items, gone, gone + 1) }
}

// The item at `at` has entered, and those from `earliest` up to `start` have left. By `keeps_to`,
// the verdicts that the pass saw decide those on every stretch that could come first.
proof fn item_settles<C: Condition>(
  rule: C,
  direction: Direction,
  items: [C.Item],
  earliest: Int,
  start: Int,
  at: Int,
) {
  require keeps_to(rule, direction), not items.any(item => rule.refuses(item))
  require is_unsettled(rule, direction, items, earliest, at)
  require earliest <= start <= at + 1 <= items.size
  require every gone in earliest..start { has_turned(rule, direction, items, gone, at + 1) }
  require not has_turned(rule, direction, items, start, at + 1)
  claim if start == earliest or (direction == :shrinking and earliest == at) {
    is_unsettled(rule, direction, items, start, at + 1)
  }

  claim if start > earliest and direction == :shrinking and earliest < at {
    is_first(rule, direction, items, Stretch { start: earliest, end: at })
  }

  claim if start > earliest and direction == :growing {
    is_first(rule, direction, items, Stretch { start: start - 1, end: at + 1 })
  }
}

proof fn end_settles<C: Condition>(rule: C, direction: Direction, items: [C.Item], start: Int) {
  require keeps_to(rule, direction), not items.any(item => rule.refuses(item))
  require is_unsettled(rule, direction, items, start, items.size)
  claim if direction == :shrinking and start < items.size {
    is_first(rule, direction, items, Stretch { start, end: items.size })
  } else {
    is_first(rule, direction, items, none)
  }
}

// `find_first`'s answer is the first of the list that `tightest` gives.
pub proof fn leads_the_tightest<C: Condition>(
  rule: C,
  items: [C.Item],
  answer: Stretch?,
  found: Stretches,
  tightest: [Stretch],
) {
  require is_first(rule, found.direction, items, answer)
  require found.is_valid(), found.item_count() == items.size
  require every end in 1..=items.size {
    every start in 0..end {
      found.qualifies(start, end) == rule.is_met_by(items[start..end])
    }
  }

  require every stretch: Stretch { tightest.has(stretch) == found.is_tightest(stretch) }
  require every at in 1..tightest.size { tightest[at - 1].start < tightest[at].start }
  claim answer == tightest.first()

  prove every other: Stretch {
    found.has(other) == meets(rule, items, other.start, other.end)
  }
}
