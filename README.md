# stretches
This Stet package finds the consecutive stretches of a list that meet a condition. It answers questions such as "What's the longest period with at most three distinct faults?" or "What's the shortest run of deliveries that has every part?"

You get the same answers as by checking every stretch, but the package makes just one pass. It moves a *window* along the list, and each item enters and leaves that window at most once.

## Getting started
Make a project and add this package to it. DIR is this folder, and `acme` is any scope that you like.

```sh
stet new depot tool empty
cd depot
stet add DIR acme/stretches
```

Put this in src/main.stet. It gives `find` a list and a condition, and then asks about the result.

```stet
import acme/stretches

fn main() {
  faults: List<Text> = ["jam", "leak", "heat", "belt", "leak", "leak", "heat", "jam"]
  found = stretches.find(faults, stretches.distinct_at_most<Text>(3))
  Console.print("{found.count()} periods have at most three distinct faults.")
  if found.longest() is some(period) {
    Console.print("The longest is {period}: {faults[period.start..period.end].join(", ")}.")
  }
}
```

Then `stet run` prints:

```text
28 periods have at most three distinct faults.
The longest is 1..7: leak, heat, belt, leak, leak, heat.
```

The other examples on this page are tests. To run one, save it as src/example.tests and run `stet test`. demo/main.stet is a larger program to start from.

## What `find` returns
`find(items, condition)` returns a `Stretches`, which knows every stretch that *qualifies*, or meets the condition. A `Stretch` stands for `items[start..end]`, and is never empty. Positions count from 0, so 2..5 is the items at 2, 3 and 4.

A condition is *shrinking* if it stays true as a stretch shrinks, like "at most three faults". It's *growing* if it stays true as a stretch grows, like "has every part".

| Call | Returns |
|-|-|
| `longest()`, `shortest()` | The best stretch, the earliest if several tie, or none if none qualifies. |
| `tightest()` | The stretches that can't gain an item (shrinking) or lose one (growing), earliest first. |
| `reach(start)` | The longest (shrinking) or shortest (growing) stretch from that start, or none. It panics if no item is at `start`. |
| `count()` | How many stretches qualify, as an i128. |
| `qualifies(start, end)` | Whether that stretch does. |
| `item_count()` | How many items were searched. |

The last two and `reach` take constant time, and the rest take linear time. A `Stretches` holds 8 bytes for each item. On ten million random Ints below 1,000, `find` took 0.1 to 0.5 seconds, depending on the condition.

## Conditions
These conditions are ready-made.

| About | Items | Shrinking | Growing |
|-|-|-|-|
| The total | Ints, 0 or more | `total_at_most(limit)` | `total_at_least(limit)` |
| The spread, or the highest minus the lowest | Ints | `spread_at_most(limit)` | `spread_at_least(limit)` |
| Distinct keys | Keys of a type K | `distinct_at_most<K>(limit)`, `all_distinct<K>()` | `distinct_at_least<K>(limit)` |
| Required counts | Keys | | `contains_all(keys)`, `counts_at_least(map)` |

- `both(a, b)` and `either(a, b)` combine two conditions, and can be nested. They fail with `MixedDirections` if one is shrinking and the other growing.
- `find` fails with `NegativeAmount { position, amount }` if a total is given a negative amount. It names the first one, and its position in your list.
- `condition.of(field)` applies a condition to your own items. `field` is a named function, and you have to import `Condition`.

```stet
import acme/stretches { Condition, Stretch }

data Delivery { part: Text, kilos: Int }

fn part_name(delivery: Delivery) -> Text { delivery.part }
fn kilos(delivery: Delivery) -> Int { delivery.kilos }

test "the shortest run with every part and at least 100 kg" {
  deliveries = [
    Delivery { part: "frame", kilos: 50 },
    Delivery { part: "wheel", kilos: 20 },
    Delivery { part: "wheel", kilos: 25 },
    Delivery { part: "frame", kilos: 80 },
  ]

  has_every_part = stretches.contains_all<Text>(["frame", "wheel"]).of(part_name)
  condition = stretches.both(has_every_part, stretches.total_at_least(100).of(kilos))
  expect stretches.find(deliveries, condition).shortest() == Stretch { start: 2, end: 4 }
}
```

## Just the first stretch
`find_first(items, condition)` returns the first of the tightest stretches, or none if no stretch qualifies. For a growing condition, that's the one that ends soonest, starting as late as it can. For a shrinking one, it's the one that starts soonest, going as far as it can. It takes any condition that `find` does, and keeps nothing but the condition's window.

```stet
import acme/stretches { Stretch }

test "the first complete set of parts, and what goes in the first van" {
  parts: List<Text> = ["wheel", "wheel", "frame", "wheel", "bolt", "saddle", "frame", "wheel"]
  has_every_part = stretches.contains_all<Text>(["frame", "wheel", "saddle"])
  expect stretches.find_first(parts, has_every_part) == Stretch { start: 2, end: 6 }

  kilos = [9, 12, 3, 4, 1, 5, 2]
  expect stretches.find_first(kilos, stretches.total_at_most(8)) == Stretch { start: 2, end: 5 }
  expect stretches.find_first(kilos, stretches.total_at_most(0)) is none
}
```

It gives the same refusal as `find`, even for an item that comes after the first stretch. So what it does once the answer is settled depends on the condition:

| The condition | Then `find_first` | On ten million items, with the stretch at the start |
|-|-|-|
| Can't refuse an item | Stops. | Under 0.1 ms |
| Has a total in it | Reads the remaining amounts, in case one is negative. | 20 to 35 ms |

### Filling van after van
**Don't call `find_first` again and again on what's left of a list, if the condition can refuse an item,** as a total can. Each call reads all of the rest, so the time is quadratic. A million deliveries of 20 kg, in vans of 200 kg, took about half a minute that way. It also passes over a delivery that fits no van, as it did the 9 and the 12 above.

Search once instead, and ask for the reach from each van's start. That filled the same 100,000 vans in about 20 ms.

```stet
import acme/stretches { Stretch }

data FitsNoVan { position: Int }

fn fill_vans(kilos: [Int], capacity: Int) -> List<Stretch> {
  found = stretches.find(kilos, stretches.total_at_most(capacity))
  var vans = List<Stretch>(), start = 0
  while start < kilos.size {
    // There's no reach from a delivery that's too heavy by itself.
    van = found.reach(start) else fail FitsNoVan { position: start }
    vans.push(van)
    start = van.end
  }

  vans
}

test "each van takes as many of the next deliveries as it can" {
  vans = fill_vans([80, 20, 25, 10, 20, 75, 60, 15], 130)
  expect "{vans}" == "[0..3, 3..6, 6..8]"
  expect fill_vans([80, 140, 20], 130) fails FitsNoVan { position: 1 }
}
```

## Ranking by time or cost
Give a search a measure, and you get a `Ranking`. One search can have any number of them, whatever its condition, and they never change which stretches qualify.

```stet
import acme/stretches { Condition, Stretch }

data Fault { kind: Text, minute: Int, cost: Int }

fn kind(fault: Fault) -> Text { fault.kind }

test "the longest periods with at most two distinct faults" {
  faults = [
    Fault { kind: "jam", minute: 0, cost: 5 },
    Fault { kind: "leak", minute: 1, cost: 20 },
    Fault { kind: "jam", minute: 2, cost: 5 },
    Fault { kind: "leak", minute: 3, cost: 70 },
    Fault { kind: "heat", minute: 10, cost: 40 },
    Fault { kind: "belt", minute: 50, cost: 15 },
    Fault { kind: "heat", minute: 90, cost: 0 },
  ]

  found = stretches.find(faults, stretches.distinct_at_most<Text>(2).of(kind))
  expect found.by_items().longest() == Stretch { start: 0, end: 4 }  // That's a quick burst.

  by_time = found.by_time(faults.map(fault => fault.minute))
  periods = by_time.longest_few(5)
  expect "{periods}" == "[4..7, 0..4]"  // No fault is left for a third.
  expect periods.map(period => by_time.length(period)) == [80, 3]

  by_cost = found.by_cost(faults.map(fault => fault.cost))
  expect by_cost.longest() == Stretch { start: 3, end: 5 }
}
```

| Measure | A stretch's length | Fails with |
|-|-|-|
| `by_items()` | How many items it has. | |
| `by_time(times)` | Its last item's time minus its first's. Times may be negative or equal, but never fall. | `WrongTimeCount { times, items }`, `FallingTime { position, time }` |
| `by_cost(costs)` | The total of its items' costs, which are 0 or more. | `WrongCostCount { costs, items }`, `NegativeCost { position, cost }` |

Give one Int for each item that was searched. A refusal names the first bad time or cost, and comes even if no stretch qualifies.

| Call on a `Ranking` | Returns |
|-|-|
| `longest()`, `shortest()` | The best of all the stretches that qualify, tightest or not, or none if none does. |
| `longest_few(n)`, `shortest_few(n)` | Up to `n` stretches, in the order chosen, and an empty list if `n` is 0 or less. Each is the best that qualifies and shares no item with those before it. It may touch one, or be part of a larger stretch that overlaps one. |
| `length(stretch)` | The exact length of any stretch of the list, as an i128. It panics if the stretch runs past the list. |

Of equal lengths, the earlier start wins. With the same start too, the longest is the one with more items, and the shortest the one with fewer.

`length` takes constant time, the best few take n log n for a list of n, and the rest take linear time. On a million random items, the best took under 10 ms, and up to a million of the best took at most 1.6 seconds. A `Ranking` holds 8 bytes for each item, or 16 by time and 24 by cost.

**While the best few are chosen, they take about 32 more bytes for each item, and asking for fewer doesn't lower that,** not even asking for 0. That's by any measure, when a stretch qualifies from every start. It rises as the chosen stretches cover more of the list, and was 58 when every item was chosen as a stretch of its own. On ten million amounts of 20 with `total_at_most(200)`, a program peaked at 160 MB for `by_items().longest()`. For `longest_few(3)` or `longest_few(0)` it peaked at 400 MB, or 485 MB if it still needed its list afterward. So if you want just one, call `longest()` or `shortest()`, which take no extra memory.

## Conditions of your own
To write a condition, implement `Condition` with these five methods, as the demo's `FewHeavy` does. You can then use it wherever you'd use a ready-made one.

| Method | What it does |
|-|-|
| `direction` | Says whether the condition is `:shrinking` or `:growing`. |
| `empty_window` | Forgets every item. If your condition wraps another, pass this call on. |
| `enter` | Adds an item at the window's end, or fails to refuse the whole list. |
| `leave` | Removes the window's first item. |
| `holds` | Says whether the items in the window meet the condition. |

- **A search trusts your `direction`, and that your `empty_window` forgets every item.** Nothing can check them, and if either is wrong, so are the answers.
- Each search starts by calling `empty_window`, so a condition forgets any items that you've passed to its `enter`.
- Your own calls of `enter`, `leave` and `holds` aren't checked. If an item leaves that isn't the window's first, or you carry on after `enter` has failed, they may panic or give wrong verdicts until `empty_window`.
- A total works out a `NegativeAmount`'s position by counting the amounts that it was given since it was emptied. If your condition doesn't give it one amount for each item, or empties it during a search, that isn't the position in your list. So to skip an item, give the total 0.
- If your `enter` can't fail, `find_first` stops as early as it does for a ready-made condition. If it can, as when it wraps a total, `find_first` moves the window to the end of the list, to give the same refusal as `find`. That takes about as long as `find` does.

### Missing readings
To skip missing readings, wrap a ready-made condition in one of your own that gives it only those that are there. You get the same stretches as by checking every stretch with its missing readings left out. A missing reading still has a position, and counts as one of a stretch's items.

```stet
import acme/stretches { Condition, Direction }

data SkipMissing<C: Condition of Int> { inner: C }

SkipMissing<C> is Condition {
  fn direction(self) -> Direction { @inner.direction() }
  fn empty_window(edit self) { @inner.empty_window() }

  fn enter(edit self, reading: Int?) fails C.Failure {
    if reading is some(value) { @inner.enter(value) }
  }

  fn leave(edit self, reading: Int?) {
    if reading is some(value) { @inner.leave(value) }
  }

  fn holds(self) -> Bool { @inner.holds() }
}

test "the steady spells in a log with holes" {
  readings: List<Int?> = [none, 20, 21, 30, none]
  found = stretches.find(readings, SkipMissing { inner: stretches.spread_at_most(2) })
  expect "{found.tightest()}" == "[0..3, 3..5]"
  expect found.qualifies(0, 1)  // It has no readings, so its spread is 0.
}
```

For a total, give it 0 for a missing amount instead, so that a refusal names the position in your list.

### Verdicts on no items
Skipping can leave a ready-made condition with no items. Its verdict is then the same whether it's new, has been emptied or has seen all of its items leave. Its total, spread or number of distinct keys is 0:

| With no items | Holds |
|-|-|
| `total_at_most`, `spread_at_most`, `distinct_at_most` | If the limit is 0 or more. |
| `total_at_least`, `spread_at_least`, `distinct_at_least` | If the limit is 0 or less. |
| `all_distinct` | Always. |
| `contains_all` | If you listed no keys. |
| `counts_at_least` | If no count is above 0. |
| `both`, `either` | If both of its parts do, or either does. |
| `condition.of(field)` | If `condition` does. |

## What's proved
A proof covers every list and every limit, but only the types that it's given. proved.stet is the index of the proofs. One about an answer or a refusal is about the calls that end without a panic.

### For your condition
The table says which of these four rules are proved for each condition:
- **Answers:** `find` gives exactly the stretches that checking every stretch would, even if the condition has been used before. With a total, it refuses a list exactly when an amount is negative.
- **First:** `find_first` gives the first of `find`'s tightest stretches, and none only if no stretch qualifies. With a total, it refuses a list exactly when an amount is negative, wherever that is.
- **Position:** In both searches, a `NegativeAmount` names the first negative amount and its position.
- **No panics:** Both searches end, and nothing in them overflows or panics, unless memory runs out.

"Text keys" or "Int keys" means that the rule is proved for just those, and a dash that the condition refuses nothing. A field is one that a record stores. In a combination, `total`, `spread` and `distinct` may be "at most" or "at least", and keys are Ints unless the row says otherwise.

| Condition | Answers | First | Position | No panics |
|-|-|-|-|-|
| `total_at_most` | Yes | Yes | Yes | Yes |
| `total_at_least` | Yes | Yes | Only in `find` | Yes |
| `spread_at_most`, `spread_at_least` | Yes | Yes | – | Yes |
| `distinct_at_most` | Text keys | Int keys | – | Int keys |
| `distinct_at_least` | Int keys | Int keys | – | Int keys |
| `all_distinct`, `contains_all` | Text keys | Text keys | – | Text keys |
| `counts_at_least` | Int keys | Text keys | – | Text keys |
| `total_at_most` of a field | Yes | Yes | Yes | Yes |
| `total_at_least` of a field | No | Yes | No | Yes |
| `both` of `contains_all` of a Text field and `total_at_least` of a field | Yes | Yes | No | No |
| `both(total, distinct)`, `either(total, distinct)` | Yes | Yes | No | No |
| `both(distinct, total)` | No | No | Only in `find` | No |
| `both(total, total)`, `either(total, total)` | No | No | No | Yes |
| `both(either(total, distinct), either(spread, all_distinct))` | Yes | No | No | No |
| `both(either(total, distinct), both(spread, all_distinct))` | No | No | Only in `find` | No |
| `either(contains_all([key]), both(total, distinct))` | Yes | No | No | No |
| `either(contains_all(keys), both(spread, total))`, or with `counts_at_least` | No | Yes | Yes | No |
| `SkipMissing` around a total | Yes | Yes | No | No |
| `SkipMissing` around a spread | Yes | Yes | – | Yes |
| `SkipMissing` around `distinct_at_most` or `distinct_at_least` | Int keys | Int keys | – | No |
| `SkipMissing` around `all_distinct`, `contains_all` or `counts_at_least` | Text keys | Text keys | – | No |
| Any other combination, field or condition of your own | No | No | No | No |

The `SkipMissing` that's proved is in proved/shared/skip_missing.stet. It's the one on this page, but for any type of reading.

To prove more, write a claim about your own call of `find` or `find_first`. Stet then proves again, at your types, those of the package's claims that yours rests on. test/importer.sh does that, with fields that may panic.

### For any result of `find`
These are proved whatever the condition, given the stretches that the search says qualify:
- The longest, the shortest, the tightest, each reach and the count are right, and ties go to the earliest. Nothing qualifies that's empty or outside the list.
- A measure leaves the same stretches qualifying, and gives every stretch its exact length by items, time or cost.
- By each measure, the best and the best few are what checking every stretch that qualifies would give, ties included. Each of the best few qualifies, and no two share an item. You get fewer than you asked for only when no stretch is left.
- Times or costs are refused exactly when their count is wrong, a time falls or a cost is negative. The refusal names both counts, or else the first bad value and its position.
- Every question and ranking ends without a panic, unless memory runs out. The exceptions are `reach` at a start that has no item, and `length` of a stretch that runs past the list.

### Directions, no items and one pass
- Each ready-made condition starts with the direction that this page gives it. `both` and `either` refuse a pair exactly when its directions differ, and otherwise the pair has that of its parts.
- With no items, each ready-made condition by itself gives the verdict that this page lists, and doesn't panic. That's so whether it's new, has been emptied, or has seen all of its items leave in order. For a condition on keys, this and its direction are each proved for one type of key.
- Each item enters at most once and leaves at most once, in order. A search never starts again, and never asks `holds` of an empty window. That limits the window's moves, and not how often an item is read, since `find_first` may read ahead for a refusal.
- That single pass is proved for a condition that refuses no item, whatever its `holds` says. It may be given straight to either search, through `.of`, or through two levels of `both` and `either`. In `find_first`, it may also be paired by `both` with one that does refuse items.

`stet add` reports 32 unproved guards and a loop that may not end, since it judges each function for any caller and any state. The loop is in the best few, which are proved to end. The guards stay as run-time checks, and none can fail in a call that's proved not to panic. In any other, a slip there would panic and not give a wrong answer.

## What's only tested
- **Other conditions.** Those that have no proof run the same code as those that do. The tests compare a selection of them with checking every stretch (tests/model.tests): combinations, fields, other keys, conditions of your own, and `SkipMissing` around each ready-made condition and around a pair. They do the same for every possible condition on up to five items.
- **Panics and refusals with those conditions.** The tests look for overflows at the ends of Int's range, check the position that a refusal names, and check that both searches pass on your own condition's refusals.
- **That `find_first` stops early** (tests/first.tests). On ten million items, with conditions that can't refuse one, test/large_first.stet requires it to take under a tenth of the whole search's time.
- **That a search takes linear time.** test/large.stet runs ten million items through each kind of condition, including fields, Text keys, and rising, falling and equal values.
- **How long ranking takes.** test/large_rankings.stet asks for the best and the best million of a million items, by each measure and in both directions, and allows 10 seconds for each.
- **That mistakes are stopped.** `reach` and `length` panic outside the list (test/out_of_range.sh), and a condition without `empty_window` doesn't compile (test/empty_window.sh).
- **That this page's examples run** in an importing project (test/readme.sh).

The figures for memory, and the time to fill van after van, were only measured by hand.
