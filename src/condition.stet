// What a condition has to provide.

part of stretches

// The way in which a stretch can change, and be sure to go on meeting a condition.
pub type Direction = shrinking | growing

// A condition keeps a summary of the items in a window, such as their total. It starts out empty,
// and `find` works on its own copy, so one condition can be used for any number of lists.
pub trait Condition {
  type Item
  type Failure

  // Never changes. If it's untrue of the condition, the answers are wrong, and nothing can tell.
  direction(self) -> Direction

  // Adds an item at the window's end, or fails to refuse the whole list. Every item enters, in
  // order.
  enter(edit self, item: Self.Item) fails Self.Failure

  // Removes the window's first item, which is the one that's passed.
  leave(edit self, item: Self.Item)

  // Whether the items in the window meet the condition. It isn't asked of an empty window.
  holds(self) -> Bool
}

// As a stretch gets longer, its verdict turns at most once: a shrinking condition stops holding, or
// a growing one starts to. That's why one pass serves both.
fn Direction.has_turned(self, holds: Bool) -> Bool {
  match self {
    :shrinking => not holds
    :growing => holds
  }
}
