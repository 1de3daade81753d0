# Notes

## Open questions
- **Should a merge that's too large be refused?** `merge` can't fail, so long bands whose steps seldom line up use whatever memory they need, and may end the program (README.md, Cost). It could instead take a limit and fail past it, which every caller would have to handle. Or it could keep both bands and search them on each call, which would make steps and snaps slower.
- **Which way does a tie go?** SPEC.md doesn't say. `:nearest` takes the higher rung, for negative numbers too, and `:nearest_ties_low` takes the lower.
- **How far does an unbounded ladder go?** Rungs are Decimals of the user's choice, so it stops at the last rung that the type can hold. With 18 places, that makes 5 the top of a 1, 2, 5 ladder, so 9 snaps to 5 as its nearest rung, where it could instead fail with `:overflow`. A pattern at each power of ten needs a lower bound, since the type's places run out.

## Rules that always hold
1. A ladder has exactly the rungs that I described, and every value sits exactly on one of them.
2. Stepping up and back returns me to where I started, even across a band boundary.
3. The distance between two values is exactly the number of steps from one to the other, and no step skips a rung.
4. Snapping gives me the nearest rung in the direction that I asked for.
5. Snapping never reverses the order of two inputs.
6. Nothing is lost by a snap: the rung and the remainder add up to exactly my number, sum or product.
7. A merged ladder has every rung of both and no others, and a ladder of shared rungs has just those on both.

## Other rules
- Bands may leave gaps, and may be negative. Bands that overlap by more than a shared end, or are out of order, are refused.
- A pattern's numbers only have to be positive. They needn't be in one decade, and repeats count once, as they do in a list.
- A pattern is refused if one of its rungs in the range needs more decimal places than the type has.
- No ladder is empty.
- A number past an end snaps back to that end, unless the direction points away from the ladder.
- A sum, a product or a number of another type that's out of the range of the ladder's type fails with `:overflow`, even if it could snap back to an end.
- Unbounded ladders can be merged and intersected too, though SPEC.md only asks that of bounded ones.
