// README.md's `SkipMissing`, for any type of reading, and with what it means.

part of proved

type SkipMissing<V, C: Condition of V> { inner: C }

SkipMissing<V, C> is Condition {
  fn direction(self) -> Direction {
    direction = @inner.direction()
    proof if @is_specified() { skipping_keeps_to(self, direction) }
    direction
  }

  fn empty_window(edit self) { @inner.empty_window() }

  fn enter(edit self, reading: V?) fails C.Failure {
    spec before = self
    if reading is some(value) { @inner.enter(value) }

    // The proofs that nothing panics read this body in place of the claim, so it's a step too.
    prove every window: [V?] {
      if before.summarizes(window) { @summarizes(window + [reading]) }
    }
  }

  fn leave(edit self, reading: V?) {
    proof reading_joins(reading)
    spec before = self
    if reading is some(value) { @inner.leave(value) }
    prove every rest: [V?] {
      if before.summarizes([reading] + rest) { @summarizes(rest) }
    }
  }

  fn holds(self) -> Bool { @inner.holds() }

  spec fn is_met_by(self, stretch: [V?]) -> Bool { @inner.is_met_by(present(stretch)) }
  spec fn refuses(self, reading: V?) -> Bool { reading is some(value) and @inner.refuses(value) }
  spec fn skim_finds(self, reading: V?) -> Bool { @refuses(reading) }
  spec fn summarizes(self, window: [V?]) -> Bool { @inner.summarizes(present(window)) }
  spec fn is_specified(self) -> Bool { @inner.is_specified() }
}

spec fn present<V>(readings: [V?]) -> [V] {
  opaque

  claim result.size <= readings.size
  claim if readings.size > 0 and readings[0] is some(first) {
    result.size > 0 and identical(result[0], first)
  }

  readings.filter_map(reading => reading)
}

proof fn reading_joins<V>(reading: V?) {
  spec added = if reading is some(value) { [value] } else { [] }

  claim every others: [V?] {
    identical(present(others + [reading]), present(others) + added)
  }

  claim every others: [V?] {
    identical(present([reading] + others), added + present(others))
  }
}

// The readings of a part of a log are a part of the log's readings, though maybe an empty one.
proof fn skipping_keeps_to<V, C: Condition of V>(
  skipping: SkipMissing<V, C>,
  direction: Direction,
) {
  require stretches.keeps_to(skipping.inner, direction)
  claim stretches.keeps_to(skipping, direction)

  turned = direction == :growing
  prove every outer: [V?] {
    every end in 0..=outer.size {
      every start in 0..=end {
        if not outer.any(reading => skipping.refuses(reading))
            and skipping.is_met_by(outer[start..end]) == turned {
          skipping.is_met_by(outer) == turned
        }
      }
    }
  } by {
    before = present(outer[..start])
    part = present(outer[start..end])
    prove identical(outer, outer[..start] + outer[start..end] + outer[end..])
    prove identical(present(outer), before + part + present(outer[end..]))
    prove identical(part, present(outer)[before.size..before.size + part.size])
    prove not present(outer).any(value => skipping.inner.refuses(value))
  }
}
