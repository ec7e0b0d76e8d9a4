import stretches { Condition, MixedDirections, NegativeAmount, Stretch, both, either, find }
import stretches { all_distinct, contains_all, distinct_at_least, distinct_at_most }
import stretches { spread_at_least, spread_at_most, total_at_least, total_at_most }
import ./helpers { Amount, Digit }
import ./model { Short, every_list, expect_same_answers, spread_of }

test "both asks for both conditions, and either for one" {
  amounts = [5, 5, 5, 5, 1, 2, 3, 2]
  cheap = total_at_most(10)
  steady = spread_at_most(1)
  expect find(amounts, both(cheap, steady)).longest() == Stretch { start: 5, end: 8 }
  expect "{find(amounts, either(cheap, steady)).tightest()}" == "[0..4, 3..6, 4..8]"
}

test "nested shrinking conditions get the plain answers" (
  digits: Short<Digit>,
  total: u8,
  gap: Digit,
) {
  varied = either(distinct_at_most<Int>(2), all_distinct<Int>())
  condition = both(either(total_at_most(total % 32), spread_at_most(gap)), varied)
  expect_same_answers(digits.map(Int), condition, :shrinking, part => {
    kinds = Set.of(part).size
    (part.sum() <= total % 32 or spread_of(part) <= gap) and (kinds <= 2 or kinds == part.size)
  })
}

test "nested growing conditions get the plain answers" (
  digits: Short<Digit>,
  total: u8,
  gap: Digit,
) {
  varied = both(distinct_at_least<Int>(3), contains_all([0, 1]))
  condition = either(both(total_at_least(total % 32), spread_at_least(gap)), varied)
  expect_same_answers(digits.map(Int), condition, :growing, part => {
    (part.sum() >= total % 32 and spread_of(part) >= gap)
      or (Set.of(part).size >= 3 and part.has(0) and part.has(1))
  })
}

test "a mix of shrinking and growing conditions is refused" {
  shrinking = total_at_most(9)
  growing = spread_at_least(2)
  expect both(shrinking, growing) fails MixedDirections {}
  expect both(growing, shrinking) fails MixedDirections {}
  expect either(shrinking, growing) fails MixedDirections {}
  expect either(growing, shrinking) fails MixedDirections {}
  expect both(either(growing, contains_all([1])), all_distinct<Int>()) fails MixedDirections {}
}

test "a pair refuses a negative amount, even if its other condition settles every stretch" {
  expect find([1, -4], either(spread_at_most(99), total_at_most(9))) fails NegativeAmount {
    position: 1,
    amount: -4,
  }

  expect find([1, -4], both(total_at_most(9), spread_at_most(-1))) fails NegativeAmount {
    position: 1,
    amount: -4,
  }
}

test "the first negative amount is named, however deep the total is" (
  before: Short<Digit>,
  after: Short<Int>,
  limit: Digit,
) {
  condition = either(contains_all([1]), both(spread_at_least(limit), total_at_least(limit)))
  amounts = before.map(Int) + [-7] + after
  expect find(amounts, condition) fails NegativeAmount(problem)
    and problem == NegativeAmount { position: before.size, amount: -7 }
}

data Reading { amount: Int, level: Int }

fn amount(reading: Reading) -> Int { reading.amount }
fn level(reading: Reading) -> Int { reading.level }

test "nothing overflows inside a combination of fields" {
  highest = Int.max_value()
  limit = each(Int.min_value(), 0, highest)
  choices = [
    Reading { amount: highest, level: Int.min_value() },
    Reading { amount: highest, level: highest },
    Reading { amount: 0, level: 0 },
  ]

  steady = either(spread_at_most(limit), distinct_at_most<Int>(limit)).of(level)
  for readings in every_list(choices, 4) {
    condition = both(total_at_most(limit).of(amount), steady)
    expect_same_answers(readings, condition, :shrinking, part => {
      levels = part.map(level)
      is_steady = spread_of(levels) <= limit or Set.of(levels).size <= limit
      part.map(amount).sum(i128) <= limit and is_steady
    })
  }
}

test "nothing overflows inside a combination of every kind, whatever the amounts and limits" (
  pool: [Amount; 4],
  picks: Short<u8>,
  total: Int,
  gap: Int,
  kinds: Digit,
) {
  // They come from a small pool, so that large ones repeat.
  amounts = picks.map(pick => Int(pool[pick % 4]))

  few = either(distinct_at_most<Int>(kinds), all_distinct<Int>())
  small = either(total_at_most(total), spread_at_most(gap))
  expect_same_answers(amounts, both(few, small), :shrinking, part => {
    (Set.of(part).size <= kinds or Set.of(part).size == part.size)
      and (part.sum(i128) <= total or spread_of(part) <= gap)
  })

  many = either(distinct_at_least<Int>(kinds), contains_all<Int>([pool[0]]))
  large = either(total_at_least(total), spread_at_least(gap))
  expect_same_answers(amounts, both(many, large), :growing, part => {
    (Set.of(part).size >= kinds or part.has(pool[0]))
      and (part.sum(i128) >= total or spread_of(part) >= gap)
  })
}
