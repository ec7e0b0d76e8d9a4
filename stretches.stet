// Finds the consecutive stretches of a list that meet a condition, in one pass over the list.

pub module

part src/condition
part src/answers
part src/first
part src/measures
part src/best
part src/few
part src/limit
part src/total
part src/spread
part src/keys
part src/required
part src/field
part src/combined
part src/proofs/find
part src/proofs/first
part src/proofs/answers
part src/proofs/best
part src/proofs/few
part src/proofs/spread
part src/proofs/keys
part src/proofs/field

// Moves a window over the items once, and returns what it learned about every stretch of them. It
// fails if the condition refuses an item.
pub fn find<C: Condition>(items: [C.Item], take condition: C) -> Stretches fails C.Failure {
  spec rule = old condition

  claim if succeeds {
    result.is_valid() and result.item_count() == items.size and result.direction == rule.direction()
  }

  claim if rule.is_specified() { fails == items.any(item => rule.refuses(item)) }
  claim if rule.is_specified() and succeeds {
    every end in 1..=items.size {
      every start in 0..end {
        result.qualifies(start, end) == rule.is_met_by(items[start..end])
      }
    }
  }

  direction = condition.direction()
  var window = take condition, turns = List<Int>()
  window.empty_window()
  turns.reserve(items.size)

  // The window starts at the first item whose turn isn't known yet, which is at turns.size.
  for at, item in items {
    invariant are_turns_up_to(turns, at) and means_the_same(window, rule)
    invariant window.has_counted(at, turns.size)
    invariant if rule.is_specified() {
      is_on_track(rule, direction, items, window, turns, at)
        and not has_turned(rule, direction, items, turns.size, at)
    }

    // The window hasn't turned, so nor has any later start in it.
    prove every start in turns.size..at {
      if rule.is_specified() { not has_turned(rule, direction, items, start, at) }
    } by {
      stays_turned(rule, direction, items, start, at, turns.size, at)
    }

    window.enter(item)
    while turns.size <= at and direction.has_turned(window.holds()) {
      decreases at + 1 - turns.size
      invariant are_turns_up_to(turns, at + 1) and means_the_same(window, rule)

      // One item has left for each turn.
      invariant window.has_counted(at + 1, turns.size)
      invariant if rule.is_specified() {
        is_on_track(rule, direction, items, window, turns, at + 1)
      }

      window.leave(items[turns.size])
      turns.push(at + 1)
    }
  }

  prove every end in 1..=items.size {
    every start in 0..end {
      if rule.is_specified() {
        has_turned(rule, direction, items, start, end)
          == (start < turns.size and end >= turns[start])
      }
    }
  } by {
    turns_settle(rule, direction, items, window, turns, start, end)
  }

  turns.grow_to(items.size, items.size + 1)
  Stretches { direction, turns }
}
