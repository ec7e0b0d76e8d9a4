// What stays true as `best_few` works through its queue.

part of stretches

// None of the stretch's items has been chosen.
spec fn is_open(owners: [Size?], stretch: Stretch) -> Bool {
  stretch.end <= owners.size and every at in stretch.start..stretch.end { owners[at] is none }
}

spec fn are_chosen(owners: [Size?], start: Int, end: Int) -> Bool {
  0 <= start and end <= owners.size and every at in start..end { owners[at] is not none }
}

// `owners` marks just the chosen items, and so all of those from an item's owner up to it.
spec fn Ranking.are_owners(self, owners: [Size?], chosen: [Stretch]) -> Bool {
  opaque

  owners.size == @found.item_count()
    and (every at, owner in owners {
      if owner is some(start) { start <= at and are_chosen(owners, start, at) } else { true }
    })
    and every stretch: Stretch {
      @is_available(stretch, chosen) == (@has(stretch) and is_open(owners, stretch))
    }
}

// Either the stretch's first item has been chosen, or any of its items that have are its last ones.
spec fn shows_at_ends(owners: [Size?], stretch: Stretch) -> Bool {
  stretch.end <= owners.size
    and (owners[stretch.start] is not none or every at in stretch.start..stretch.end {
      owners[at] is none or are_chosen(owners, at, stretch.end)
    })
}

spec fn Ranking.is_candidate(self, goal: Goal, candidate: Candidate) -> Bool {
  stretch = candidate.stretch
  length = @exact_length(stretch.start, stretch.end)
  @has(stretch) and match goal {
    :longest => candidate.score == -length
    :shortest => candidate.score == length and stretch.end == @found.first_end(stretch.start)
  }
}

// The candidate may overlap a chosen stretch, but nothing that's left from its start is better.
spec fn Ranking.can_wait(self, goal: Goal, candidate: Candidate, owners: [Size?]) -> Bool {
  stretch = candidate.stretch
  @is_candidate(goal, candidate) and shows_at_ends(owners, stretch) and every other: Stretch {
    not (other.start == stretch.start and @has(other) and is_open(owners, other))
      or @is_as_good(goal, stretch, other)
  }
}

spec fn Ranking.are_candidates(self, goal: Goal, queue: [Candidate], owners: [Size?]) -> Bool {
  opaque

  every candidate in queue { @can_wait(goal, candidate, owners) }
}

spec fn has_start(queue: [Candidate], start: Int) -> Bool {
  any candidate in queue { candidate.stretch.start == start }
}

spec fn Ranking.misses_nothing(self, queue: [Candidate], owners: [Size?]) -> Bool {
  opaque

  every stretch: Stretch {
    not (@has(stretch) and is_open(owners, stretch)) or has_start(queue, stretch.start)
  }
}

spec fn is_marked(before: [Size?], after: [Size?], stretch: Stretch) -> Bool {
  after.size == before.size and every at, owner in after {
    if stretch.start <= at < stretch.end { owner == stretch.start } else { owner == before[at] }
  }
}

spec fn is_popped(before: [Candidate], after: [Candidate], front: Candidate) -> Bool {
  opaque

  (any candidate in before { identical(candidate, front) })
    and (every candidate in before { not is_ahead(candidate, front) })
    and (every candidate in after {
      any earlier in before { identical(earlier, candidate) }
    })
    and every candidate in before {
      identical(candidate, front) or any kept in after { identical(kept, candidate) }
    }
}

proof fn pop_takes_one(before: [Candidate], after: [Candidate], front: Candidate) {
  require is_permutation(after + [front], before), is_minimum(front, before, is_ahead)
  claim is_popped(before, after, front)
  claim total_size(after) == total_size(before) - (front.stretch.end - front.stretch.start)
}

proof fn push_adds_one(before: [Candidate], after: [Candidate], rest: Candidate) {
  require is_permutation(after, before + [rest])
  claim total_size(after) == total_size(before) + (rest.stretch.end - rest.stretch.start)
}

spec fn total_size(queue: [Candidate]) -> Int {
  opaque

  claim result >= 0

  queue.sum(candidate => candidate.stretch.end - candidate.stretch.start)
}

// Only the front candidate's start can be missing from the queue.
proof fn pop_keeps_the_rest(
  ranking: Ranking,
  goal: Goal,
  owners: [Size?],
  before: [Candidate],
  after: [Candidate],
  front: Candidate,
) {
  require ranking.is_valid(), is_popped(before, after, front)
  require ranking.are_candidates(goal, before, owners), ranking.misses_nothing(before, owners)
  claim ranking.are_candidates(goal, after, owners)
  claim ranking.can_wait(goal, front, owners) and is_minimum(front, after, is_ahead)
  claim ranking.misses_only(after, owners, front.stretch.start)
}

spec fn Ranking.misses_only(self, queue: [Candidate], owners: [Size?], start: Int) -> Bool {
  opaque

  every stretch: Stretch {
    stretch.start == start
      or not (@has(stretch) and is_open(owners, stretch))
      or has_start(queue, stretch.start)
  }
}

// A stretch that's left from the front candidate's start has to stop at the limit.
proof fn limit_is_in_the_way(
  ranking: Ranking,
  owners: [Size?],
  chosen: [Stretch],
  stretch: Stretch,
  limit: Size,
) {
  require ranking.is_valid(), ranking.are_owners(owners, chosen), stretch.end <= owners.size
  require owners[stretch.start] is none, owners[stretch.end - 1] == limit
  claim stretch.start < limit < stretch.end
  claim every other: Stretch {
    if other.start == stretch.start and is_open(owners, other) { other.end <= limit }
  }
}

proof fn push_covers_its_start(
  ranking: Ranking,
  goal: Goal,
  owners: [Size?],
  before: [Candidate],
  after: [Candidate],
  rest: Candidate,
) {
  require ranking.is_valid(), is_permutation(after, before + [rest])
  require ranking.are_candidates(goal, before, owners),
    ranking.misses_only(before, owners, rest.stretch.start)
  require ranking.can_wait(goal, rest, owners)
  claim ranking.are_candidates(goal, after, owners)
  claim ranking.misses_nothing(after, owners)
}

// No stretch that's left beats its start's candidate, and none of those is ahead of the front one.
proof fn front_is_best(
  ranking: Ranking,
  goal: Goal,
  owners: [Size?],
  queue: [Candidate],
  chosen: [Stretch],
  front: Candidate,
) {
  require ranking.is_valid()
  require ranking.are_owners(owners, chosen), ranking.are_best_in_turn(goal, chosen)
  require ranking.are_candidates(goal, queue, owners), ranking.misses_nothing(queue, owners)
  require is_minimum(front, queue, is_ahead),
    ranking.can_wait(goal, front, owners),
    is_open(owners, front.stretch)
  claim ranking.are_best_in_turn(goal, chosen + [front.stretch])
}

proof fn marking_keeps_owners(
  ranking: Ranking,
  before: [Size?],
  after: [Size?],
  chosen: [Stretch],
  stretch: Stretch,
) {
  require ranking.is_valid()
  require ranking.are_owners(before, chosen),
    is_open(before, stretch),
    is_marked(before, after, stretch)
  claim ranking.are_owners(after, chosen + [stretch])

  prove every other: Stretch {
    is_open(after, other)
      == (is_open(before, other) and (stretch.end <= other.start or other.end <= stretch.start))
  }
}

proof fn marking_keeps_queue(
  ranking: Ranking,
  goal: Goal,
  before: [Size?],
  after: [Size?],
  queue: [Candidate],
  front: Candidate,
) {
  require ranking.is_valid(), ranking.is_candidate(goal, front), is_minimum(front, queue, is_ahead)
  require is_open(before, front.stretch), is_marked(before, after, front.stretch)
  require ranking.are_candidates(goal, queue, before),
    ranking.misses_only(queue, before, front.stretch.start)
  claim ranking.are_candidates(goal, queue, after)
  claim ranking.misses_nothing(queue, after)

  // The chosen stretch isn't in the middle of any candidate.
  prove every candidate in queue {
    candidate.stretch.start >= front.stretch.start or candidate.stretch.end <= front.stretch.end
  }
}

spec fn Ranking.leads_its_start(self, goal: Goal, candidate: Candidate) -> Bool {
  @is_candidate(goal, candidate) and every other: Stretch {
    not (other.start == candidate.stretch.start and @has(other))
      or @is_as_good(goal, candidate.stretch, other)
  }
}
