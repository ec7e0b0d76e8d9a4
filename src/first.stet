// Finds just the first stretch, without searching the rest of the list.

part of stretches

// The first of the tightest stretches, or none if no stretch qualifies. For a growing condition it
// ends soonest and starts as late as it can, and for a shrinking one it starts soonest and goes as
// far as it can. It fails just as `find` does, even for an item that comes after that stretch.
pub fn find_first<C: Condition>(items: [C.Item], take condition: C) -> Stretch? fails C.Failure {
  spec rule = old condition

  claim if succeeds and result is some(found) { found.end <= items.size }
  claim if rule.is_specified() and fails { items.any(item => rule.refuses(item)) }
  claim if rule.is_specified() and succeeds {
    every item in items { not (rule.refuses(item) and rule.skim_finds(item)) }
  }

  claim if rule.is_specified() and succeeds and not items.any(item => rule.refuses(item)) {
    is_first(rule, rule.direction(), items, result)
  }

  direction = condition.direction()
  spec is_sound = rule.is_specified() and not items.any(item => rule.refuses(item))
  var window = take condition, start = 0, job = Job.settle
  window.empty_window()

  for at, item in items {
    invariant start <= at and means_the_same(window, rule) and window.has_counted(at, start)
    invariant if job is :seek_refusal(first) { first.end <= items.size }
    invariant if rule.is_specified() { has_window(rule, items, window, start, at) }
    invariant if is_sound {
      match job {
        :settle => is_unsettled(rule, direction, items, start, at)
        :seek_refusal(first) => is_first(rule, direction, items, first)
      }
    }

    // For either job, the window moves as in `find`. With these calls in a helper, or repeated in a
    // second loop, the prover loses callers' claims about refusals and panics, as in proved/.
    window.enter(item)
    earliest = start
    while start <= at and direction.has_turned(window.holds()) {
      decreases at + 1 - start
      invariant earliest <= start <= at + 1 and means_the_same(window, rule)
      invariant window.has_counted(at + 1, start)
      invariant if rule.is_specified() { has_window(rule, items, window, start, at + 1) }
      invariant if is_sound {
        every gone in earliest..start { has_turned(rule, direction, items, gone, at + 1) }
      }

      window.leave(items[start])
      start += 1
    }

    if job is :seek_refusal(_) { continue }
    proof if is_sound { item_settles(rule, direction, items, earliest, start, at) }
    if settled_by_move(direction, earliest, start, at + 1) is some(first) {
      if not may_refuse_any(window, items[at + 1..]) { return first }
      job = :seek_refusal(first)
    }
  }

  proof if is_sound and job is :settle { end_settles(rule, direction, items, start) }
  match job {
    :settle => settled_by_end(direction, start, items.size)
    :seek_refusal(first) => first
  }
}

// Why the window is moving. At first it's to settle the answer. If a later item may be refused, the
// pass then keeps that answer and goes on, only to meet the same refusal as `find`.
type Job = settle | seek_refusal(Stretch)

// The stretch that a move settles, if any. The item before `end` has entered, and those from
// `earliest` up to `start` have left.
inline fn settled_by_move(direction: Direction, earliest: Int, start: Int, end: Int) -> Stretch? {
  if start == earliest { return none }
  match direction {
    // The window qualified until this item came, unless it was empty.
    :shrinking => if earliest < end - 1 { Stretch { start: earliest, end: end - 1 } } else { none }
    // It qualified until its last loss.
    :growing => Stretch { start: start - 1, end }
  }
}

// If no move has settled the answer, a shrinking condition may hold to the end of the list.
inline fn settled_by_end(direction: Direction, start: Int, end: Int) -> Stretch? {
  if direction == :shrinking and start < end { Stretch { start, end } } else { none }
}

// Skims the items for a refusal, without moving the window.
fn may_refuse_any<C: Condition>(condition: C, items: [C.Item]) -> Bool {
  // Each item would give false anyway, but a build that isn't optimized would still visit them all.
  if C.Failure is nothing { return false }
  items.any(item => condition.may_refuse(item))
}
