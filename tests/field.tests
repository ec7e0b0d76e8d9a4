import stretches { Condition, NegativeAmount, Stretch, both, either, find, find_first }
import stretches { distinct_at_least, distinct_at_most, spread_at_least }
import stretches { total_at_least, total_at_most }
import ./model { Short, expect_same_answers }

data Parcel { town: Text, grams: u8 }

fn town(parcel: Parcel) -> Text { parcel.town }
fn grams_over(parcel: Parcel, allowance: Int) -> Int { Int(parcel.grams) - allowance }

test "a condition on a field gets the plain answers" (parcels: Short<Parcel>, limit: u8) {
  expect_same_answers(parcels, total_at_most(limit).of(grams_over(_, 0)), :shrinking, part => {
    part.sum(parcel => Int(parcel.grams)) <= limit
  })

  expect_same_answers(parcels, distinct_at_least<Text>(3).of(town), :growing, part => {
    Set.of(part.map(parcel => parcel.town)).size >= 3
  })
}

test "a negative amount in a field is refused" {
  parcels = [Parcel { town: "Ely", grams: 9 }, Parcel { town: "Rye", grams: 4 }]
  expect find(parcels, total_at_most(9).of(grams_over(_, 4))).longest()
    == Stretch { start: 0, end: 2 }
  expect find(parcels, total_at_most(9).of(grams_over(_, 5))) fails NegativeAmount {
    position: 1,
    amount: -1,
  }
}

fn word_size(word: Str) -> Int { word.size }

test "a condition on a field accepts items that borrow" {
  words = "one three by to seven".words().list()
  expect find(words, total_at_most(9).of(word_size)).longest() == Stretch { start: 1, end: 4 }
}

fn or_zero(amount: Int?) -> Int { amount else 0 }

test "a field that gives 0 for a missing amount keeps a refusal's position in the list" {
  var amounts: List<Int?> = [none, 3, none, 4]
  condition = total_at_most(5).of(or_zero)
  expect find(amounts, condition).count() == 8
  expect "{find(amounts, condition).tightest()}" == "[0..3, 2..4]"

  amounts.push(-1)
  expect find(amounts, condition) fails NegativeAmount { position: 4, amount: -1 }
  expect find_first(amounts, condition) fails NegativeAmount { position: 4, amount: -1 }
}

data Load { kilos: Int, litres: Int = 0 }

fn kilos(load: Load) -> Int { load.kilos }
fn litres(load: Load) -> Int { load.litres }
fn whole_tens(number: Int) -> Int { number / 10 }

test "with totals of two fields, the earlier negative amount in the list is refused" {
  loads = [
    Load { kilos: 6, litres: 1 },
    Load { kilos: 6, litres: 1 },
    Load { kilos: 1, litres: -2 },
    Load { kilos: -3, litres: 1 },
  ]

  condition = both(total_at_most(10).of(kilos), total_at_most(10).of(litres))
  expect find(loads, condition) fails NegativeAmount { position: 2, amount: -2 }
  expect find_first(loads, condition) fails NegativeAmount { position: 2, amount: -2 }
}

test "a condition may be on a field of a field" {
  loads = [12, 18, 25, 21, 29, 13].map(weight => Load { kilos: weight })
  condition = distinct_at_most<Int>(1).of(whole_tens).of(kilos)
  found = find(loads, condition)
  expect found.count() == 10
  expect "{found.tightest()}" == "[0..2, 2..5, 5..6]"
  expect found.longest() == Stretch { start: 2, end: 5 }
  expect find_first(loads, condition) == Stretch { start: 0, end: 2 }
}

test "new conditions on a field, and pairs of them, have a verdict on no items" {
  is_heavy = total_at_least(1).of(kilos)
  is_varied = spread_at_least(0).of(kilos)
  expect not is_heavy.holds() and is_varied.holds()
  expect not both(is_heavy, is_varied).holds()
  expect either(is_heavy, is_varied).holds()
}
