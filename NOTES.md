# Notes

## Rules that must always hold
1. I get the same answers as if I had checked every stretch: the longest, the shortest, the tightest, the reach from each start and the count. That's so even if I've used the condition before.
2. When two stretches tie, I get the earlier one. If they start together too, the longest is the one with more items, and the shortest the one with fewer.
3. Each of my items enters the window at most once and leaves it at most once, in order.
4. A negative amount in a total is refused, wherever it is in my list, and no other amount is. The refusal names the first one, and its position in my list. The only exception is a total that my own condition doesn't give one amount for each item, or empties during a search. It counts the amounts that it was given since it was emptied.
5. A mix of shrinking and growing conditions is refused, and no other combination is.
6. However large my numbers, times or costs are, no total, spread, count or length overflows.
7. By any measure (items, time or cost), the best and the best few are what I'd get by checking every stretch, ties included. Each of the best few qualifies, and no two share an item.
8. When I ask for just the first stretch, I get the first of the tightest that I'd find by checking every stretch. I'm told that there's none only when no stretch qualifies.
9. A ready-made condition that has no items gives a verdict and never panics, and a spread of no readings is 0. That's so whether it's new, has been emptied, or has seen all of its items leave.
10. If my own condition keeps missing readings from a ready-made one, I get the same stretches as by checking every stretch with its missing readings left out.

## Other rules
- If my times or costs are too many or too few, that's the refusal I get, even if one of them also falls or is negative.
