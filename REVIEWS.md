# Reviews

## 2027-01-08, at a359d48
One bug was found. A slash separates a table's lines.

### What was tried
All of it went through a separate project that imports the package.
- About 125,000 generated tables, in types with 0, 1, 2, 5, 8, 17 and 18 places, against an independent model that uses fractions and sets. They had tabs, CRLF, a byte order mark, comments that look like rows, hundreds of extra zeros, stray characters, and numbers at both ends of the type. Just over half were refused, each at a line that had a fault.
- The rest were stepped, snapped (ties included), multiplied and printed, and 12,000 pairs were merged, intersected and compared. 55,000 tables were written with 0 to 18 places and read back. No answer differed from the model's.
- The same table twice over, a million bands merged with a list of a million values (3 s), swapped arguments, long cycles, and the gaps that README.md and NOTES.md name.

### Bug: a merge or an intersection can get a made-up step, and is then refused the places that suit it
With 18 places, merge `from 0 by 1` with `at 8.5`, in either order, and call `to_table_with_places(1)`.

**The right answer** is a table, such as `from 0.0 to 8.0 by 1.0` / `at 8.5` / `from 9.0 by 1.0`. Each of the two ladders can be written with 1 place, and no rung of the merge, or gap between its rungs, needs more. That table reads as a ladder with no difference from the merge. The ticket allows any count from 0 to 18, and NOTES.md refuses one only so as not to round.

**What it did:** it failed with `:too_few(18)`. `to_table()` ends with `from 9.000000000000000000 by 0.723372036854775807`, a step that neither ladder has. NOTES.md does count the step of an endless band whose second rung is too large for the type, but this band's step is 1.

These fail in the same way:

| Type's places | Ladder | Count that should do | What it did |
|-|-|-|-|
| 18 | `from 1 by 0.07` merged with `from 1 by 1.25` | 2 | `:too_few(18)` |
| 18 | `from 5 by 5` merged with itself | 0, as it does before the merge | `:too_few(18)`, and `to_table()` has `by 4.223372036854775808` |
| 8 | `from 1 by 100000` intersected with `from 1 by 10000.03` | 2, as it does if both start from 0 | `:too_few(8)`, and `to_table()` has `by 92233720367.54775808` |
| 8 | Those two merged | 2 | `:too_few(8)` |

The rungs themselves are right.

### For the owner to decide
1. **Should a lone CR in a comment be refused?** A table with CR line ends can lose rows without warning. `"from 0.01 by 0.01 # pennies\rfrom 3 by 0.05\r"` is accepted as just `from 0.01 by 0.01`, so 3.01 becomes a valid price. Without the comment it's refused. NOTES.md says that such a CR doesn't end a line.
2. **May `intersect` run out of memory?** README.md's Cost warns only of its time. With 2 places, merge `from 0 to 100000000 by 0.02` with `from 0 to 100003000 by 1000.03`, and separately with `from 0 to 100019000 by 1000.19`. Each merge takes 2 ms. Intersecting the two was stopped at 8 GB, after 222 s, though their shared rungs are just the first band.
3. **May a merge take minutes when it "just keeps that band"?** Cost gives no time for it. With 2 places, merge `from 0 by 10000.03` with `from 0 by 10000.33`. Merging that with `from 0 by 0.01` takes 0.3 s. With the same cents as 1,000 rows (`from 0 by 0.01` / `from 10000000000 by 0.01` and so on), it took 356 s to give back those 1,000 bands.
4. **Should a table that's cut short be noticed?** The format has no mark for its end, so a last row of `from 3 by 0.25` that's cut to `from 3 by 0.2` is accepted, with other rungs.
5. **Is refusing too few places what's wanted?** `at 0.05` with 1 place fails with `:too_few(2)`. That's NOTES.md's open question, and it loses nothing.

Two gaps that the owner has already settled are as described. With 18 places, 9 snaps to 5 on an endless 1, 2, 5 ladder. Merging endless bands by 0.33333333 and by 1 takes 2 GB.
