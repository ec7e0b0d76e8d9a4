# Reviews

## 2027-01-08, at f9822f6
**No bug found.**

### What I tried
All of it ran in projects that import the package.
- **Answers.** 240,000 searches of up to 18 items agreed with my own check of every stretch. I compared every question about `find`'s result, `find_first`, and the best and best few by each measure. They covered each ready-made condition, nested and already used ones, and one of my own that negates another. The inputs had empty lists, many ties, Text, tuple and optional keys, and values, limits, times and costs at the ends of Int's range.
- **Refusals.** On 20,000 lists, both calls named the first negative amount, with the total alone, in a pair, under several `.of`s and inside my own condition.
- **My own conditions.** Ones that print, can't be copied, are generic or refuse a late item all worked. So did one with its own method named `may_refuse`, which `Condition` now has too.
- **Size.** On ten million rising, falling, equal and random values, and multiples of 2^32, no search took 2 seconds, even with millions of distinct keys in the window. All the best few of a million items took under 0.7 seconds. With small windows, `find_first` added no memory that I could measure.

### For the owner to decide
README.md or NOTES.md names each of these gaps, but they could hurt a user.
1. **With a total, `find_first` reads the whole list, so filling van after van takes quadratic time.** I called it on what was left of a million deliveries of 20 kg, with `total_at_most(200).of(kilos)`, until none remained. The 100,000 vans took 25 seconds, against 8 ms for one `find` and then `reach` from each van's start. A single call on ten million took 9 ms, against 31 ms for `find`. This bears on the open question in NOTES.md: is the second call wanted, or should README.md just point to `reach`?
2. **A mistake in your own condition gives a wrong answer with no warning.** I wrapped a `total_at_most(5)` that had already been given a 4, and didn't pass `empty_window` on. On 1, 1, 1, 1 the longest was 0..1, where 0..4 fits. And "at most two items", declared as growing, gave a longest of four items. Would you like a helper for users' tests that compares their condition with checking every stretch?
3. **If your own condition skips items, a refusal points at the wrong one.** With 2, 3, 2, -1 and a condition that keeps the 2s from its total, the message says that -1 is "at position 1", where the list has the 3. You've settled this as built, but the message itself gives no hint of it.
