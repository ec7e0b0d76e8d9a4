# Notes

## Open questions
- **What is a "tightest" stretch of a condition that stays true as it shrinks?** For one that stays true as it grows, it's a stretch that can't lose an item at either end. Read the same way, a shrinking condition would only ever give single items. So there it's the mirror image: a stretch that can't gain an item at either end.
- **Does an empty stretch count?** We say no. It has no spread, and it would be the shortest answer to every shrinking condition.
- **Can amounts have fractions?** We say no: totals and spreads are of Ints. A running total of floats drifts as items leave, so its answers wouldn't match checking every stretch.
- **Should the package check the direction of a user's own condition?** We say no, so one that misstates it gets wrong answers and no failure. One pass can't tell, since it never asks about a stretch whose verdict follows from those it has seen. The alternative is a helper for users' tests, which checks every stretch of a short list.
- **Should a refusal name the position in the list, if a user's own condition passes a total only some of the items?** We say no: it's the position among the amounts that the total was given. The alternative is for every condition's `enter` to take a position too.

## Rules that must always hold
1. I get the same answers as if I had checked every stretch: the longest, the shortest, the tightest, the reach from each start and the count. That's so even if I've used the condition before.
2. When two stretches tie, I get the earlier one.
3. Each of my items enters the window at most once and leaves it at most once, in order.
4. A negative amount in a total is refused, wherever it is in my list, and no other amount is. The refusal names the first one, and its position among the total's amounts.
5. A mix of shrinking and growing conditions is refused, and no other combination is.
6. However large my numbers are, no total, spread or count overflows.
