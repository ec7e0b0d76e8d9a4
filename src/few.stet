// The best few stretches by a measure, of which no two share an item.

part of stretches

// Up to this many of the longest stretches, in the order chosen. Each is the longest that qualifies
// and shares no item with those before it, with ties as in `longest`.
pub fn Ranking.longest_few(self, up_to: Int) -> List<Stretch> {
  claim if @is_valid() { @are_best_few(:longest, result, up_to) }
  claim if @is_valid() {
    result.all(stretch => @has(stretch)) and share_no_item(result)
  }

  @best_few(:longest, up_to)
}

// Up to this many of the shortest stretches, in the order chosen. Each is the shortest that
// qualifies and shares no item with those before it, with ties as in `shortest`.
pub fn Ranking.shortest_few(self, up_to: Int) -> List<Stretch> {
  claim if @is_valid() { @are_best_few(:shortest, result, up_to) }
  claim if @is_valid() {
    result.all(stretch => @has(stretch)) and share_no_item(result)
  }

  @best_few(:shortest, up_to)
}

// There are as many as were asked for, unless no stretch is left.
spec fn Ranking.are_best_few(self, goal: Goal, few: [Stretch], up_to: Int) -> Bool {
  @are_best_in_turn(goal, few)
    and (few.size == max(up_to, 0) or (few.size < up_to and @is_best(goal, none, few)))
}

spec fn Ranking.are_best_in_turn(self, goal: Goal, few: [Stretch]) -> Bool {
  opaque

  every at, stretch in few { @is_best(goal, stretch, few[..at]) }
}

spec fn share_no_item(few: [Stretch]) -> Bool {
  every i, a in few {
    every j, b in few {
      i == j or every item in a.start..a.end { not (b.start <= item < b.end) }
    }
  }
}

// Each start has one candidate in a queue. One that runs into a chosen stretch stays there until it
// gets to the front, and is then cut short and queued again. That happens at most once for a start,
// since whatever takes its new last item takes its first too. So the time is n log n.
fn Ranking.best_few(self, goal: Goal, up_to: Int) -> List<Stretch> {
  claim if @is_valid() { @are_best_few(goal, result, up_to) }

  var queue = Heap.of(@candidates(goal), is_ahead), chosen = List<Stretch>()

  // For each item, the start of the chosen stretch that has it.
  var owners = List<Size?>.filled(@found.item_count(), none)
  while chosen.size < up_to {
    decreases total_size(queue.items())
    invariant chosen.size <= max(up_to, 0) and is_heap(queue.items(), is_ahead)
    invariant every at, owner in owners {
      if owner is some(start) { start <= at }
    }

    // The choices so far are right, and the queue accounts for every stretch that's left.
    invariant if @is_valid() { @are_best_in_turn(goal, chosen) }
    invariant if @is_valid() { @are_owners(owners, chosen) }
    invariant if @is_valid() { @are_candidates(goal, queue.items(), owners) }
    invariant if @is_valid() { @misses_nothing(queue.items(), owners) }

    spec waiting = queue.items()
    candidate = queue.pop(is_ahead) else break
    stretch = candidate.stretch
    spec others = queue.items()
    proof pop_takes_one(waiting, others, candidate)
    proof if @is_valid() {
      pop_keeps_the_rest(self, goal, owners, waiting, others, candidate)
    }

    // A chosen stretch is never in the middle of a candidate, so only its ends need a look. A
    // longest one would have lost to the candidate, and a shortest one can't end before it does.
    if owners[stretch.start] is not none { continue }
    if owners[stretch.end - 1] is some(limit) {
      proof if @is_valid() { limit_is_in_the_way(self, owners, chosen, stretch, limit) }
      rest = @candidate_from(goal, stretch.start, limit) else continue
      queue.push(rest, is_ahead)
      proof push_adds_one(others, queue.items(), rest)
      proof if @is_valid() {
        push_covers_its_start(self, goal, owners, others, queue.items(), rest)
      }

      continue
    }

    spec unmarked = owners
    mark(edit owners, stretch)
    proof if @is_valid() {
      front_is_best(self, goal, unmarked, waiting, chosen, candidate)
      marking_keeps_owners(self, unmarked, owners, chosen, stretch)
      marking_keeps_queue(self, goal, unmarked, owners, others, candidate)
    }

    chosen.push(stretch)
  }

  chosen
}

// Of equal scores, the earlier start wins.
fn is_ahead(a: Candidate, b: Candidate) -> Bool {
  (a.score, a.stretch.start) < (b.score, b.stretch.start)
}

fn Ranking.candidates(self, goal: Goal) -> List<Candidate> {
  claim if @is_valid() {
    every candidate in result { @leads_its_start(goal, candidate) }
  }

  claim every stretch: Stretch {
    if @is_valid() and @has(stretch) { has_start(result, stretch.start) }
  }

  size = @found.item_count()
  var candidates = List<Candidate>()
  for start in 0..size {
    invariant every stretch: Stretch {
      if @is_valid() and stretch.start < start and @has(stretch) {
        has_start(candidates, stretch.start)
      }
    }

    if @candidate_from(goal, start, size) is some(candidate) { candidates.push(candidate) }
  }

  candidates
}

// The start's best stretch that ends no later than the limit, with its score.
inline fn Ranking.candidate_from(self, goal: Goal, start: Int, limit: Int) -> Candidate? {
  claim if result is some(best) {
    @is_candidate(goal, best) and best.stretch.start == start and best.stretch.end <= limit
  }

  claim every other: Stretch {
    if @is_valid() and other.start == start and other.end <= limit and @has(other) {
      result is some(best) and @is_as_good(goal, best.stretch, other)
    }
  }

  stretch = try @found.best_from(goal, start, limit)
  Candidate { score: goal.score(@length(stretch)), stretch }
}

fn mark(edit owners: List<Size?>, stretch: Stretch) {
  claim is_marked(old owners, owners, stretch)

  for at in stretch.start..stretch.end { owners[at] = stretch.start }
}
