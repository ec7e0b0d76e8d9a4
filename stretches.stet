// Finds the consecutive stretches of a list that meet a condition, in one pass over the list.

pub module

part src/condition
part src/answers
part src/limit
part src/total
part src/spread
part src/keys
part src/required
part src/field
part src/combined

// Moves a window over the items once, and returns what it learned about every stretch of them. It
// fails if the condition refuses an item.
pub fn find<C: Condition>(items: [C.Item], take condition: C) -> Stretches fails C.Failure {
  direction = condition.direction()
  var window = take condition, turns = List<Int>()
  turns.reserve(items.size)

  // The window starts at the first item whose turn isn't known yet, which is at turns.size.
  for at, item in items {
    invariant turns.size <= at and every start, turn in turns { start < turn <= at }
    invariant never_falls(turns)

    window.enter(item)
    while turns.size <= at and direction.has_turned(window.holds()) {
      invariant turns.size <= at + 1 and every start, turn in turns { start < turn <= at + 1 }
      invariant never_falls(turns)

      window.leave(items[turns.size])
      turns.push(at + 1)
    }
  }

  turns.grow_to(items.size, items.size + 1)
  Stretches { direction, turns }
}
