import stretches { Stretch, all_distinct, distinct_at_least, distinct_at_most, find }
import ./model { Short, every_list, expect_same_answers }

fn check_distinct(keys: [u8], limit: Int) {
  at_most = distinct_at_most<u8>(limit)
  at_least = distinct_at_least<u8>(limit)
  expect_same_answers(keys, at_most, :shrinking, part => Set.of(part).size <= limit)
  expect_same_answers(keys, at_least, :growing, part => Set.of(part).size >= limit)
  expect_same_answers(keys, all_distinct<u8>(), :shrinking, part => {
    part.all(key => part.count(other => other == key) == 1)
  })
}

test "the longest period with at most three distinct faults" {
  faults: List<Text> = ["jam", "leak", "heat", "belt", "leak", "leak", "heat", "jam"]
  expect find(faults, distinct_at_most<Text>(3)).longest() == Stretch { start: 1, end: 7 }
  expect find(faults, distinct_at_least<Text>(4)).shortest() == Stretch { start: 0, end: 4 }
  expect find(faults, all_distinct<Text>()).longest() == Stretch { start: 0, end: 4 }
}

test "a few keys get the plain answers" {
  limit = each(-1..=4)
  for keys in every_list("abc".bytes, 5) { check_distinct(keys, limit) }
}

test "any keys get the plain answers" (keys: Short<u8>, limit: u8) {
  check_distinct(keys.map(key => key % 8), limit % 10)
}
