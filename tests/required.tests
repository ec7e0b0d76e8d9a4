import stretches { Stretch, contains_all, counts_at_least, find, find_first }
import ./model { Short, every_list, expect_same_answers }

type Part = bolt | nut | washer

fn check_counts(parts: [Part], required: Map<Part, Int>) {
  expect_same_answers(parts, counts_at_least(required), :growing, run => {
    required.all((part, count) => run.count(other => other == part) >= count)
  })
}

test "the shortest run of deliveries that has every part" {
  parts: List<Part> = [:bolt, :washer, :washer, :nut, :bolt, :nut, :bolt]
  expect find(parts, contains_all(Part.all)).shortest() == Stretch { start: 2, end: 5 }

  two_bolts = counts_at_least(Map.of_pairs([(Part.bolt, 2), (Part.nut, 1)]))
  expect "{find(parts, two_bolts).tightest()}" == "[0..5, 4..7]"
}

test "two wheels and a frame give the same answers, whether they're listed or counted" {
  parts: List<Text> = ["wheel", "frame", "bolt", "wheel", "wheel", "frame"]
  counts = Map<Text, Int>.of_pairs([("wheel", 2), ("frame", 1), ("saddle", 0), ("bolt", -1)])
  condition = each(contains_all<Text>(["wheel", "wheel", "frame"]), counts_at_least(counts))
  found = find(parts, condition)
  expect found.count() == 7
  expect "{found.tightest()}" == "[0..4, 1..5, 3..6]"
  expect found.shortest() == Stretch { start: 3, end: 6 }
  expect find_first(parts, condition) == Stretch { start: 0, end: 4 }
}

test "small required counts get the plain answers" {
  required = Map.of_pairs([(Part.bolt, each(-1..=2)), (Part.nut, each(0..=2))])
  for parts in every_list(Part.all, 5) { check_counts(parts, required) }
}

test "any required counts get the plain answers" (parts: Short<Part>, required: Map<Part, Int>) {
  check_counts(parts, required)
}

test "a key that's listed twice has to come twice" (parts: Short<Part>, wanted: Short<Part>) {
  expect_same_answers(parts, contains_all(wanted), :growing, run => {
    Part.all.all(part => run.count(it => it == part) >= wanted.count(it => it == part))
  })
}

test "a required count may be any Int" {
  count = each(Int.min_value(), Int.max_value())
  check_counts([:bolt, :nut, :bolt], Map.of_pairs([(Part.bolt, count)]))
}

test "when nothing is required, every stretch qualifies" {
  expect find(Part.all, contains_all(List<Part>())).count() == 6
}
