// A program that uses the package. It asks some questions about a depot's deliveries.

import stretches { Condition, Direction, Stretch }

data Delivery { day: Int, part: Text, kilos: Int }

fn day(delivery: Delivery) -> Int { delivery.day }
fn part_name(delivery: Delivery) -> Text { delivery.part }
fn kilos(delivery: Delivery) -> Int { delivery.kilos }

// A condition of our own: no more than a few of the deliveries are heavy.
data FewHeavy { allowed: Int, heavy: Int = 0 }

FewHeavy is Condition {
  fn direction(self) -> Direction { :shrinking }
  fn empty_window(edit self) { @heavy = 0 }

  fn enter(edit self, delivery: Delivery) {
    if is_heavy(delivery) { @heavy += 1 }
  }

  fn leave(edit self, delivery: Delivery) {
    if is_heavy(delivery) { @heavy -= 1 }
  }

  fn holds(self) -> Bool { @heavy <= @allowed }
}

fn is_heavy(delivery: Delivery) -> Bool { delivery.kilos >= 50 }

fn describe(deliveries: [Delivery], found: Stretch?) -> Text {
  stretch = found else return "none"
  run = deliveries[stretch.start..stretch.end]
  "days {run[0].day} to {run[run.size - 1].day} ({run.map(part_name).join(", ")})"
}

fn main() {
  deliveries = [
    Delivery { day: 1, part: "frame", kilos: 80 },
    Delivery { day: 2, part: "wheel", kilos: 20 },
    Delivery { day: 4, part: "wheel", kilos: 25 },
    Delivery { day: 5, part: "saddle", kilos: 10 },
    Delivery { day: 6, part: "wheel", kilos: 20 },
    Delivery { day: 9, part: "frame", kilos: 75 },
    Delivery { day: 10, part: "frame", kilos: 60 },
    Delivery { day: 12, part: "saddle", kilos: 15 },
  ]

  has_every_part = stretches.contains_all<Text>(["frame", "wheel", "saddle"]).of(part_name)
  complete = stretches.find(deliveries, has_every_part)
  Console.print("Shortest run with every part: {describe(deliveries, complete.shortest())}")
  Console.print("{complete.count()} runs have every part. The tightest are:")
  for stretch in complete.tightest() { Console.print("  {describe(deliveries, stretch)}") }

  fits_one_van =
    stretches.both(stretches.total_at_most(130).of(kilos), stretches.spread_at_most(5).of(day))

  loads = stretches.find(deliveries, fits_one_van)
  Console.print("Longest load within 130 kg and 5 days: {describe(deliveries, loads.longest())}")
  Console.print("From the first delivery, a load reaches: {describe(deliveries, loads.reach(0))}")

  light = stretches.find(deliveries, FewHeavy { allowed: 1 })
  Console.print("Longest run with one heavy delivery: {describe(deliveries, light.longest())}")
}
