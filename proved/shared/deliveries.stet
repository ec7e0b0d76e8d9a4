// A user's own record, for the claims about conditions on a field.

part of proved

pub data Delivery { part: Text, kilos: Int }

fn part_name(delivery: Delivery) -> Text { delivery.part }
fn kilos(delivery: Delivery) -> Int { delivery.kilos }

spec fn weight(run: [Delivery]) -> Int {
  opaque

  run.sum(delivery => delivery.kilos)
}

spec fn has_parts(run: [Delivery], wanted: [Text]) -> Bool {
  opaque

  every part in wanted { run.map(part_name).count_of(part) >= wanted.count_of(part) }
}

proof fn kilos_add_up(run: [Delivery]) { claim values_of(kilos, run).sum() == weight(run) }

fn at_most_kilos(limit: Int) -> OfField<Delivery, Total> {
  claim every run: [Delivery] { result.is_met_by(run) == (weight(run) <= limit) } by {
    kilos_add_up(run)
  }

  stretches.total_at_most(limit).of(kilos)
}

fn at_least_kilos(limit: Int) -> OfField<Delivery, Total> {
  claim every run: [Delivery] { result.is_met_by(run) == (weight(run) >= limit) } by {
    kilos_add_up(run)
  }

  stretches.total_at_least(limit).of(kilos)
}
