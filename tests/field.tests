import stretches { Condition, NegativeAmount, Stretch, distinct_at_least, find, total_at_most }
import ./model { Short, expect_same_answers }

data Parcel { town: Text, grams: u8 }

fn town(parcel: Parcel) -> Text { parcel.town }
fn grams_over(parcel: Parcel, allowance: Int) -> Int { Int(parcel.grams) - allowance }

test "a condition on a field gets the plain answers" (parcels: Short<Parcel>, limit: u8) {
  expect_same_answers(parcels, total_at_most(limit).of(grams_over(_, 0)), :shrinking, part => {
    part.sum(parcel => Int(parcel.grams)) <= limit
  })

  expect_same_answers(parcels, distinct_at_least<Text>(3).of(town), :growing, part => {
    Set.of(part.map(parcel => parcel.town)).size >= 3
  })
}

test "a negative amount in a field is refused" {
  parcels = [Parcel { town: "Ely", grams: 9 }, Parcel { town: "Rye", grams: 4 }]
  expect find(parcels, total_at_most(9).of(grams_over(_, 4))).longest()
    == Stretch { start: 0, end: 2 }
  expect find(parcels, total_at_most(9).of(grams_over(_, 5))) fails NegativeAmount {
    position: 1,
    amount: -1,
  }
}

fn word_size(word: Str) -> Int { word.size }

test "items may borrow" {
  words = "one three by to seven".words().list()
  expect find(words, total_at_most(9).of(word_size)).longest() == Stretch { start: 1, end: 4 }
}
