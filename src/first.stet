// Finds just the first stretch, without searching the rest of the list.

part of stretches

// The first of the tightest stretches, or none if no stretch qualifies. For a growing condition it
// ends soonest and starts as late as it can, and for a shrinking one it starts soonest and goes as
// far as it can. It fails just as `find` does, even for an item that comes after that stretch.
pub fn find_first<C: Condition>(items: [C.Item], take condition: C) -> Stretch? fails C.Failure {
  direction = condition.direction()
  var window = take condition, start = 0, first: Stretch? = none
  window.empty_window()

  for at, item in items {
    window.enter(item)
    earliest = start
    while start <= at and direction.has_turned(window.holds()) {
      window.leave(items[start])
      start += 1
    }

    if first is not none or start == earliest { continue }
    first = match direction {
      // The window qualified until this item came, unless it was empty.
      :shrinking => if earliest < at { Stretch { start: earliest, end: at } } else { continue }
      // It qualified until its last loss.
      :growing => Stretch { start: start - 1, end: at + 1 }
    }

    // If a later item may be refused, the pass goes on as in `find`, and meets the same refusal.
    if C.Failure is nothing or not items[at + 1..].any(later => window.may_refuse(later)) {
      return first
    }
  }

  // A shrinking condition may hold to the end of the list.
  if first is none and direction == :shrinking and start < items.size {
    return Stretch { start, end: items.size }
  }

  first
}
