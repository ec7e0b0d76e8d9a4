// Asks for the first stretch of ten million items, and times that against the whole search.

import stretches { Condition, Direction, Stretch, both, contains_all, find, find_first }
import stretches { distinct_at_least, spread_at_most, total_at_least, total_at_most }

const size = 10_000_000
const parts: List<Text> = ["frame", "wheel", "saddle"]

data Delivery { part: Text, kilos: Int }

fn part_name(delivery: Delivery) -> Text { delivery.part }
fn kilos(delivery: Delivery) -> Int { delivery.kilos }

// A user's own condition.
data OneFrame { frames: Int = 0 }

OneFrame is Condition {
  fn direction(self) -> Direction { :shrinking }
  fn empty_window(edit self) { @frames = 0 }

  fn enter(edit self, delivery: Delivery) {
    if delivery.part == "frame" { @frames += 1 }
  }

  fn leave(edit self, delivery: Delivery) {
    if delivery.part == "frame" { @frames -= 1 }
  }

  fn holds(self) -> Bool { @frames <= 1 }
}

// Checks the answer, and returns whether it came in under a tenth of the whole search's time.
fn check<C: Copy + Condition>(name: Str, items: [C.Item], condition: C, expected: Stretch?) -> Bool
    fails C.Failure {
  began = Clock.monotonic()
  found = find(items, condition)
  whole = Clock.monotonic() - began
  if found.tightest().first() != expected { panic("{name} has the wrong tightest stretches") }

  asked = Clock.monotonic()
  if find_first(items, condition) != expected { panic("{name} has the wrong first stretch") }
  took = Clock.monotonic() - asked
  Console.print("{name}: {took}, and {whole} for the whole search")
  took < whole / 10
}

// The machine may pause during one try. Each has its own list, or the optimizer would reuse work.
fn check_is_quick<C: Copy + Condition of Delivery>(name: Str, deliveries: [Delivery], condition: C)
    fails C.Failure {
  for skipped in [0, 3, 6] {
    if check(name, deliveries[skipped..], condition, Stretch { start: 0, end: 3 }) { return }
  }

  panic("{name} took a tenth of the whole search's time, or more")
}

fn check_near_the_start(deliveries: [Delivery]) {
  has_every_part = contains_all(parts).of(part_name)
  check_is_quick("every part", deliveries, has_every_part)
  check_is_quick("my own", deliveries, OneFrame {})
  check_is_quick("a pair", deliveries, both(OneFrame {}, spread_at_most(0).of(kilos)))

  // With a total, every amount has to be read, in case one is negative.
  expected = Stretch { start: 0, end: 3 }
  _ = check("a total", deliveries, total_at_most(60).of(kilos), expected)
  enough = both(has_every_part, total_at_least(60).of(kilos))
  _ = check("every part and a total", deliveries, enough, expected)
}

fn check_at_the_end(deliveries: [Delivery]) {
  everything = Stretch { start: 0, end: size }
  _ = check("all fit", deliveries, total_at_most(20 * size).of(kilos), everything)
  _ = check("all needed", deliveries, total_at_least(20 * size).of(kilos), everything)
  _ = check("none fits", deliveries, total_at_most(19).of(kilos), none)
  _ = check("never enough", deliveries, distinct_at_least<Text>(4).of(part_name), none)
}

fn main() {
  deliveries = List.filled_by(size, at => Delivery { part: parts[at % 3], kilos: 20 })
  check_near_the_start(deliveries)
  check_at_the_end(deliveries)
}
