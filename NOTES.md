# Notes

## Open questions
- **What position should a refusal name, if a user's own condition gives a total several amounts for one item, or empties it partway through a search?** Rule 4 asks for the position in the list, but a total only sees amounts, and can't tell this from being given only some items. So here too it counts the amounts that it was given since it was emptied. The alternative is for every condition's `enter` to take a position, which would break users' code.

## Rules that must always hold
1. I get the same answers as if I had checked every stretch: the longest, the shortest, the tightest, the reach from each start and the count. That's so even if I've used the condition before.
2. When two stretches tie, I get the earlier one. If they start together too, the longest is the one with more items, and the shortest the one with fewer.
3. Each of my items enters the window at most once and leaves it at most once, in order.
4. A negative amount in a total is refused, wherever it is in my list, and no other amount is. The refusal names the first one, and its position in my list. The only exception is a total that my own condition gives only some items, which counts only those.
5. A mix of shrinking and growing conditions is refused, and no other combination is.
6. However large my numbers are, no total, spread or count overflows.
7. By any measure (items, time or cost), the best and the best few are what I'd get by checking every stretch, ties included.
8. Each of the best few qualifies, and no two share an item.
9. However large my times or costs are, no length overflows.

## Other rules
- If my times or costs are too many or too few, that's the refusal I get, even if one of them also falls or is negative.
