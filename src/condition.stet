// What a condition has to provide.

part of stretches

// The way in which a stretch can change, and be sure to go on meeting a condition.
pub type Direction = shrinking | growing

// A condition keeps a summary of the items in a window, such as their total. A search, by `find` or
// `find_first`, works on its own copy, so one condition can be used for any number of lists.
//
// Your own condition needs `direction`, `empty_window`, `enter`, `leave` and `holds`. The claims
// and the spec members are how the ready-made ones are proved, and by default ask nothing of you.
pub trait Condition {
  type Item
  type Failure

  // Never changes. If it's untrue of the condition, the answers are wrong, and nothing can tell.
  direction(self) -> Direction
    claim if @is_specified() { keeps_to(self, result) }

  // Forgets any items that have entered, also in a condition that this one wraps. Each search calls
  // it first, since anyone can call `enter`. It has no default, as one that did nothing would let
  // those items count in every stretch.
  empty_window(edit self)
    claim means_the_same(self, old self)
    claim if (old self).is_specified() { @summarizes([]) }
    claim @has_counted(0, 0)

  // Adds an item at the window's end, or fails to refuse the whole list. A search gives items in
  // order, but not all of them need arrive: `find_first` may stop early, and a condition that wraps
  // this one may keep some back.
  enter(edit self, item: Self.Item) fails Self.Failure
    claim means_the_same(self, old self)
    claim every window: [Self.Item] {
      if (old self).summarizes(window) {
        fails == (old self).refuses(item) and (fails or @summarizes(window + [item]))
      }
    }
    claim every entered: Size, left: Size {
      if succeeds and (old self).has_counted(entered, left) { @has_counted(entered + 1, left) }
    }

  // Removes the window's first item, which is the one that's passed.
  leave(edit self, item: Self.Item)
    claim means_the_same(self, old self)
    claim every rest: [Self.Item] {
      if (old self).summarizes([item] + rest) { @summarizes(rest) }
    }
    claim every entered: Size, left: Size {
      if (old self).has_counted(entered, left) { @has_counted(entered, left + 1) }
    }

  // Whether the items in the window meet the condition. A search doesn't ask that of an empty
  // window, but a condition that wraps this one may, if it keeps some items from it.
  holds(self) -> Bool
    claim every window: [Self.Item] {
      if @summarizes(window) { result == @is_met_by(window) }
    }

  // It's false only if `enter` would accept this item, whatever is in the window. That lets
  // `find_first` skim a list for refusals, which is much quicker than moving the window over it.
  internal may_refuse(self, _item: Self.Item) -> Bool {
    claim if @skim_finds(_item) { result }

    // A user's condition can only be judged by its type. If one that can't fail said true, a pair
    // of it and a total would have to move the window to the end of the list.
    not (Self.Failure is nothing)
  }

  // What the condition means: the stretches that meet it, and the items that it refuses.
  spec is_met_by(self, _stretch: [Self.Item]) -> Bool { false }
  spec refuses(self, _item: Self.Item) -> Bool { false }

  // The refused items that `may_refuse` is proved not to miss. For a total that's all of them, but
  // `refuses` can't serve in general. A condition on a field also counts an item as refused if the
  // field would panic on it or never end, and a skim may not read that field at all.
  spec skim_finds(self, _item: Self.Item) -> Bool { false }

  // Whether the condition's state is right for a window that has these items.
  spec summarizes(self, _window: [Self.Item]) -> Bool { false }

  // Whether its state is right once this many items have entered, and this many have left.
  spec has_counted(self, _entered: Int, _left: Int) -> Bool { true }

  // The condition gives the spec members, and `empty_window` would leave its window empty.
  spec is_specified(self) -> Bool { @summarizes([]) }
}

pub spec fn means_the_same<C: Condition>(a: C, b: C) -> Bool {
  (every stretch: [C.Item] { a.is_met_by(stretch) == b.is_met_by(stretch) })
    and (every item: C.Item { a.refuses(item) == b.refuses(item) })
    and every item: C.Item { a.skim_finds(item) == b.skim_finds(item) }
}

// If the verdict on a stretch has turned, then so has the verdict on any that's around it. That
// goes for the verdict on no items too.
pub spec fn keeps_to<C: Condition>(condition: C, direction: Direction) -> Bool {
  opaque

  every outer: [C.Item] {
    outer.any(item => condition.refuses(item))
      or direction.has_turned(condition.is_met_by(outer))
      or every end in 0..=outer.size {
        every start in 0..=end {
          not direction.has_turned(condition.is_met_by(outer[start..end]))
        }
      }
  }
}

// As a stretch gets longer, its verdict turns at most once: a shrinking condition stops holding, or
// a growing one starts to. That's why one pass serves both.
fn Direction.has_turned(self, holds: Bool) -> Bool {
  match self {
    :shrinking => not holds
    :growing => holds
  }
}
