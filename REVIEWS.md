# Reviews

## 2027-01-08, at f9822f6
**No bug found.**

### What I tried
All of it ran in projects that import the package.
- **Answers.** 240,000 searches of up to 18 items agreed with my own check of every stretch. I compared every question about `find`'s result, `find_first`, and the best and best few by each measure. They covered each ready-made condition, nested and already used ones, and one of my own that negates another. The inputs had empty lists, many ties, Text, tuple and optional keys, and values, limits, times and costs at the ends of Int's range.
- **Refusals.** On 20,000 lists, both calls named the first negative amount, with the total alone, in a pair, under several `.of`s and inside my own condition.
- **My own conditions.** Ones that print, can't be copied, are generic or refuse a late item all worked. So did one with its own method named `may_refuse`, which `Condition` now has too.
- **Size.** On ten million rising, falling, equal and random values, and multiples of 2^32, no search took 2 seconds, even with millions of distinct keys in the window. All the best few of a million items took under 0.7 seconds. With small windows, `find_first` added no memory that I could measure.

### For the owner to decide
README.md or NOTES.md names each of these gaps, but they could hurt a user.
1. **With a total, `find_first` reads the whole list, so filling van after van takes quadratic time.** I called it on what was left of a million deliveries of 20 kg, with `total_at_most(200).of(kilos)`, until none remained. The 100,000 vans took 25 seconds, against 8 ms for one `find` and then `reach` from each van's start. A single call on ten million took 9 ms, against 31 ms for `find`. This bears on the open question in NOTES.md: is the second call wanted, or should README.md just point to `reach`?
2. **A mistake in your own condition gives a wrong answer with no warning.** I wrapped a `total_at_most(5)` that had already been given a 4, and didn't pass `empty_window` on. On 1, 1, 1, 1 the longest was 0..1, where 0..4 fits. And "at most two items", declared as growing, gave a longest of four items. Would you like a helper for users' tests that compares their condition with checking every stretch?
3. **If your own condition skips items, a refusal points at the wrong one.** With 2, 3, 2, -1 and a condition that keeps the 2s from its total, the message says that -1 is "at position 1", where the list has the 3. You've settled this as built, but the message itself gives no hint of it.

## 2027-01-08, second review, at 9c3fc49
**No bug found.** The nearest is the panic in 4, below.

### What I tried
I looked where the first review didn't, again from projects that import the package.
- **Other keys, and longer lists.** 113,400 searches, 5,400 of them on up to 199 items, agreed with my own check of every stretch, for what qualifies, the count, the tightest, the first and every ranking. The keys included variants, records, lists, Decimals, i128s, Chars and odd Texts.
- **Other builds.** 16,740 such searches also passed as JavaScript and as Wasm, with numbers on both sides of 2^53. An importer's `stet release` and `stet prove deps` passed.
- **Refusals that meet.** On 200,000 lists, `find` and `find_first` gave the same answer or refusal for two totals combined with two conditions of my own, which refuse by what came before. With just the two totals, both named the first negative amount's position.
- **Other callers.** These all worked: a search in a `const`, 64 tasks with one condition, a condition that borrows a table, a field whose Map changes afterwards, u8 and Size fields, and 24 nested conditions. `Str` keys don't compile, but work through a field that makes them Texts.
- **Size.** No search of a million patterned keys (tuples, lists, i128s, or Texts that differ only in the middle) took 0.4 seconds. On ten million items with costs shaped to make stretches overlap, the best one of the few took under 0.5 seconds, and all of them 1 to 17 seconds.

### For the owner to decide
These follow the first review's three.

4. **A spread panics if your own condition keeps a missing first reading from it.** Mine takes `Int?` readings, passes those that are there to a `spread_at_most(2)`, and returns its `holds()`. On 20, none, 21, 30 the tightest are rightly 0..3 and 3..4. On none, 20, 21 I expected 0..3, but `find` and `find_first` stop with "Requires at …/src/spread.stet:96". So does `find` with `spread_at_least(1)`, while the other seven ready-made conditions answer rightly in the same wrapper. I don't count it as a bug, since the comment on `holds` says that it isn't asked of an empty window. But README.md leaves that out of the calls that may panic, and its advice for a total, "to skip an item, give it 0", would change a spread. Should an empty spread have a verdict, or should README.md warn of this?
5. **Taking the last item back by `leave` gives a wrong verdict with no warning.** Someone might do that to see whether an item fits. On `spread_at_most(2)`, after `enter(20)`, `enter(30)`, `leave(30)` and `enter(15)`, `holds()` is true, though 20 and 15 are 5 apart. README.md names this gap.
6. **The best few take memory for the whole list, however few you ask for.** On ten million amounts of 20 with `total_at_most(200)`, my program peaked at 160 MB for `by_items().longest()`, and at 400 MB for `longest_few(3)` or even `longest_few(0)`. README.md gives only what a `Ranking` holds.
