// Finds just the first stretch, without searching the rest of the list.

part of stretches

// The first of the tightest stretches, or none if no stretch qualifies. For a growing condition it
// ends soonest and starts as late as it can, and for a shrinking one it starts soonest and goes as
// far as it can. It fails just as `find` does, even for an item that comes after that stretch.
pub fn find_first<C: Condition>(items: [C.Item], take condition: C) -> Stretch? fails C.Failure {
  spec rule = old condition

  claim if succeeds and result is some(found) { found.end <= items.size }
  claim if rule.is_specified() and fails { items.any(item => rule.refuses(item)) }
  claim if rule.is_specified() and succeeds {
    every item in items { not (rule.refuses(item) and rule.skim_finds(item)) }
  }

  claim if rule.is_specified() and succeeds and not items.any(item => rule.refuses(item)) {
    is_first(rule, rule.direction(), items, result)
  }

  direction = condition.direction()
  spec is_sound = rule.is_specified() and not items.any(item => rule.refuses(item))
  var window = take condition, start = 0, first: Stretch? = none
  window.empty_window()

  for at, item in items {
    invariant start <= at and means_the_same(window, rule) and window.has_counted(at, start)
    invariant if first is some(found) { found.end <= items.size }
    invariant if rule.is_specified() { has_window(rule, items, window, start, at) }
    invariant if is_sound {
      if first is none {
        is_unsettled(rule, direction, items, start, at)
      } else {
        is_first(rule, direction, items, first)
      }
    }

    window.enter(item)
    earliest = start
    while start <= at and direction.has_turned(window.holds()) {
      decreases at + 1 - start
      invariant earliest <= start <= at + 1 and means_the_same(window, rule)
      invariant window.has_counted(at + 1, start)
      invariant if rule.is_specified() { has_window(rule, items, window, start, at + 1) }
      invariant if is_sound {
        every gone in earliest..start { has_turned(rule, direction, items, gone, at + 1) }
      }

      window.leave(items[start])
      start += 1
    }

    proof if is_sound and first is none {
      item_settles(rule, direction, items, earliest, start, at)
    }

    if first is not none or start == earliest { continue }
    first = match direction {
      // The window qualified until this item came, unless it was empty.
      :shrinking => if earliest < at { Stretch { start: earliest, end: at } } else { continue }
      // It qualified until its last loss.
      :growing => Stretch { start: start - 1, end: at + 1 }
    }

    // If a later item may be refused, the pass goes on as in `find`, and meets the same refusal.
    if C.Failure is nothing or not items[at + 1..].any(later => window.may_refuse(later)) {
      return first
    }
  }

  proof if is_sound and first is none { end_settles(rule, direction, items, start) }

  // A shrinking condition may hold to the end of the list.
  if first is none and direction == :shrinking and start < items.size {
    return Stretch { start, end: items.size }
  }

  first
}
