# Notes

## Rules that always hold
1. A ladder has exactly the rungs that I described, in code or in a table, and every value sits exactly on one of them.
2. Stepping up and back returns me to where I started, even across a band boundary.
3. The distance between two values is exactly the number of steps from one to the other, and no step skips a rung.
4. Snapping gives me the nearest rung in the direction that I asked for, and never reverses the order of two inputs.
5. Nothing is lost by a snap: the rung and the remainder add up to exactly my number, sum or product.
6. A merged ladder has every rung of both and no others, and a ladder of shared rungs has just those on both.
7. A merge that adds few rungs to an evenly spaced band stores little, however many rungs the two share, and whichever comes first.
8. Comparing finds no difference just when the rungs are the same, and otherwise finds the lowest.
9. Writing any ladder and reading it back, in the same type, gives exactly the same rungs, whatever places it was written with.
10. Choosing a table's places changes only how its numbers are written. It has the same rows and words in the same order, and with the type's own places, the same text as if I hadn't chosen.
11. A count of places that suits two ladders also suits their merge and their intersection.
12. No text crashes the reader, and its cost goes by the text's length, never by the number of rungs.
13. No table is accepted if it has a CR with no LF directly after it, and the first such CR is reported ahead of any other fault.
14. A program that builds with this package is never refused a release because of the package, unless it's marked `must not panic`.

## Other rules
### Building and snapping
- No ladder is empty. A table with no rows is refused at line 1.
- Bands may leave gaps, and may be negative. Bands that overlap by more than a shared end, or are out of order, are refused.
- A pattern's numbers only have to be positive. They needn't be in one decade, and repeats count once, as they do in a list.
- A pattern is refused if one of its rungs in the range needs more decimal places than the type has. If several of its numbers are faulty, the first is reported.
- An endless ladder stops at the last rung that its type holds. With 18 places, 5 is the top of a 1, 2, 5 ladder, so 9 snaps to 5 as its nearest rung.
- A number past an end snaps back to that end, unless the direction points away from the ladder. But a sum, a product or a number of another type fails with `:overflow` if it's out of the range of the ladder's type.

### Reading a table
- A byte order mark is ignored at the start of a table.
- A `decades` row starts at its `from` and ends at its `to`, even if they aren't rungs, and the rows' order goes by those. With no `to`, it covers every number below the next row's start. So with two places, `from 0.01 decades 1 4.7` is refused before `at 0.05`, because of 0.047.

### Writing a table
- A band that starts on the last rung of the one before may be written from its second rung, or that one to its last but one. A band that adds no rung may get no row, and one with a single rung may be written with `at`.
- The places that a table needs go by all the numbers in its rows, including the step of an endless band whose second rung is too large for the type. A merge or an intersection has no such step. If its last cycle doesn't come round within the type, that's written with `at`, and so it doesn't go on when it's read in a larger type.
