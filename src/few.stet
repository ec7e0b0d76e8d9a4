// The best few stretches by a measure, of which no two share an item.

part of stretches

// Up to this many of the longest stretches, in the order chosen. Each is the longest that qualifies
// and shares no item with those before it, with ties as in `longest`.
pub fn Ranking.longest_few(self, up_to: Int) -> List<Stretch> { @best_few(:longest, up_to) }

// Up to this many of the shortest stretches, in the order chosen. Each is the shortest that
// qualifies and shares no item with those before it, with ties as in `shortest`.
pub fn Ranking.shortest_few(self, up_to: Int) -> List<Stretch> { @best_few(:shortest, up_to) }

// Each start has one candidate in a queue. One that runs into a chosen stretch stays there until it
// gets to the front, and is then cut short and queued again. That happens at most once for a start,
// since whatever takes its new last item takes its first too. So the time is n log n.
fn Ranking.best_few(self, goal: Goal, up_to: Int) -> List<Stretch> {
  var queue = Heap.of(@candidates(goal), is_ahead), chosen = List<Stretch>()

  // For each item, the start of the chosen stretch that has it.
  var owners = List<Size?>.filled(@found.item_count(), none)
  while chosen.size < up_to {
    candidate = queue.pop(is_ahead) else break
    stretch = candidate.stretch

    // A chosen stretch is never in the middle of a candidate, so only its ends need a look. A
    // longest one would have lost to the candidate, and a shortest one can't end before it does.
    if owners[stretch.start] is not none { continue }
    if owners[stretch.end - 1] is some(limit) {
      if @best_from(goal, stretch.start, limit) is some(rest) { queue.push(rest, is_ahead) }
      continue
    }

    for at in stretch.start..stretch.end { owners[at] = stretch.start }
    chosen.push(stretch)
  }

  chosen
}

fn Ranking.candidates(self, goal: Goal) -> List<Candidate> {
  size = @found.item_count()
  var candidates = List<Candidate>()
  for start in 0..size {
    if @best_from(goal, start, size) is some(candidate) { candidates.push(candidate) }
  }

  candidates
}
