# Reviews

## 2027-01-08, at a359d48
One bug was found. A slash separates a table's lines.

### What was tried
All of it went through a separate project that imports the package.
- About 125,000 generated tables, in types with 0, 1, 2, 5, 8, 17 and 18 places, against an independent model that uses fractions and sets. They had tabs, CRLF, a byte order mark, comments that look like rows, hundreds of extra zeros, stray characters, and numbers at both ends of the type. Just over half were refused, each at a line that had a fault.
- The rest were stepped, snapped (ties included), multiplied and printed, and 12,000 pairs were merged, intersected and compared. 55,000 tables were written with 0 to 18 places and read back. No answer differed from the model's.
- The same table twice over, a million bands merged with a list of a million values (3 s), swapped arguments, long cycles, and the gaps that README.md and NOTES.md name.

### Bug: a merge or an intersection can get a made-up step, and is then refused the places that suit it
With 18 places, merge `from 0 by 1` with `at 8.5`, in either order, and call `to_table_with_places(1)`.

**The right answer** is a table, such as `from 0.0 to 8.0 by 1.0` / `at 8.5` / `from 9.0 by 1.0`. Each of the two ladders can be written with 1 place, and no rung of the merge, or gap between its rungs, needs more. That table reads as a ladder with no difference from the merge. The ticket allows any count from 0 to 18, and NOTES.md refuses one only so as not to round.

**What it did:** it failed with `:too_few(18)`. `to_table()` ends with `from 9.000000000000000000 by 0.723372036854775807`, a step that neither ladder has. NOTES.md does count the step of an endless band whose second rung is too large for the type, but this band's step is 1.

These fail in the same way:

| Type's places | Ladder | Count that should do | What it did |
|-|-|-|-|
| 18 | `from 1 by 0.07` merged with `from 1 by 1.25` | 2 | `:too_few(18)` |
| 18 | `from 5 by 5` merged with itself | 0, as it does before the merge | `:too_few(18)`, and `to_table()` has `by 4.223372036854775808` |
| 8 | `from 1 by 100000` intersected with `from 1 by 10000.03` | 2, as it does if both start from 0 | `:too_few(8)`, and `to_table()` has `by 92233720367.54775808` |
| 8 | Those two merged | 2 | `:too_few(8)` |

The rungs themselves are right.

### For the owner to decide
1. **Should a lone CR in a comment be refused?** A table with CR line ends can lose rows without warning. `"from 0.01 by 0.01 # pennies\rfrom 3 by 0.05\r"` is accepted as just `from 0.01 by 0.01`, so 3.01 becomes a valid price. Without the comment it's refused. NOTES.md says that such a CR doesn't end a line.
2. **May `intersect` run out of memory?** README.md's Cost warns only of its time. With 2 places, merge `from 0 to 100000000 by 0.02` with `from 0 to 100003000 by 1000.03`, and separately with `from 0 to 100019000 by 1000.19`. Each merge takes 2 ms. Intersecting the two was stopped at 8 GB, after 222 s, though their shared rungs are just the first band.
3. **May a merge take minutes when it "just keeps that band"?** Cost gives no time for it. With 2 places, merge `from 0 by 10000.03` with `from 0 by 10000.33`. Merging that with `from 0 by 0.01` takes 0.3 s. With the same cents as 1,000 rows (`from 0 by 0.01` / `from 10000000000 by 0.01` and so on), it took 356 s to give back those 1,000 bands.
4. **Should a table that's cut short be noticed?** The format has no mark for its end, so a last row of `from 3 by 0.25` that's cut to `from 3 by 0.2` is accepted, with other rungs.
5. **Is refusing too few places what's wanted?** `at 0.05` with 1 place fails with `:too_few(2)`. That's NOTES.md's open question, and it loses nothing.

Two gaps that the owner has already settled are as described. With 18 places, 9 snaps to 5 on an endless 1, 2, 5 ladder. Merging endless bands by 0.33333333 and by 1 takes 2 GB.

## 2027-01-08, second review, at 9801950
Two more bugs were found. The code hasn't changed since the first review, so its bug and questions still stand.

### What was tried
All of it went through new projects that add the package.
- Releasing a caller of each kind of call, and the demo.
- Chains of merges and intersections, on ladders from `from_bands`, `from_list` and `from_decades`, in types with 0, 3, 6, 9 and 18 places, out to both ends of the type. 1.2 million of them were checked against an independent model, by size, a range of `rungs`, `first_difference` and reading back with 18 places. So were 6 million sums, differences and products, with their printed remainders. No answer differed.
- The same merges in other orders, and with one value changed, comparing time, memory and the table's length.
- One ladder used by 64 tasks, which gave the same answers as one task. Forging a `Rung`, changing its ladder, and `==` on ladders or rungs don't compile.

### Bug 1: a program that snaps a number or reads a table can't be released
Run `stet new user tool empty`, add the package there as README.md says, put this in src/main.stet, and run `stet release`.

```stet
import local/ladder { Ladder }

type Price = Decimal(2)

fn main() {
  ticks = Ladder<Price>.from_table("from 0.01 by 0.01")
  Console.print("{ticks.snap(1.5, :floor).rung}")
}
```

**The right answer** is a release that prints 1.50. SPEC.md asks for a package that other programs import, and README.md says that even code marked `must only panic explicitly` can call it.

**What it did:** nothing was built, whether or not the caller has that mark. Each error goes on to say that the package's author needs to fix it.

```
deps/local.ladder/ladder.stet:329:3: error: unproved: This call may not satisfy a `require` clause, and `must only panic explicitly` covers it.
deps/local.ladder/ladder.stet:384:29: error: unproved: This index may be out of range, and `must only panic explicitly` covers it.
```

- Any one of `snap`, `snap_decimal`, `plus`, `minus` and `times` gives the first error, and so does the demo when it's copied into such a project. `from_table` gives the second. A type with 6 places fails too, and running `stet prove deps` first doesn't help.
- Callers that only build ladders in code, step, combine, compare or write tables are released.
- A caller's `stet check`, `stet prove` and `stet build` pass, so a user only finds out on shipping. The package's own `stet release` passes too.

### Bug 2: a merge that adds one rung to a band can fill memory
With 8 places, start with `at 0.12345678 10000`. Merge it with `from 0 by 1000`, that with `from 0 by 100`, and so on by powers of ten, down to `from 0 by 0.00001`.

**The right answer** is the last band and one more rung, at once and in a few rows. Each band has every rung of the ladder so far, apart from 0.12345678, and README.md says that "a merge which adds few or no rungs to a band stores little". Cost warns of long common cycles, but here each step divides all the earlier ones. Merging the same bands from fine to coarse takes under 0.1 ms in all, and gives four rows.

**What it did:** each merge took about ten times as much as the one before. Swapping its arguments didn't help.

| The last band's step | That merge | `to_table()` |
|-|-|-|
| 0.01 | 0.05 s | 14 MB |
| 0.001 | 0.6 s | 139 MB, where the other order gives 140 bytes |
| 0.0001 | 3 to 8 s, and 1.9 GB | Not tried |
| 0.00001 | Stopped at 8 GB | None |

A single merge shows it on a smaller scale. With 3 places, merge `from 0 by 0.01` with a list of each multiple of 0.25 from 0 to 1000, and the table has 55 bytes. Add 0.005 to the list, and it has 789,041, since it lists every cent up to 1000. With 0.005 and the multiples of 0.5, it has 73.

The rungs themselves are right.

### For the owner to decide
1. **Should Cost warn about intersecting bands that have many steps?** It says that two bands are "quick whatever their steps", and warns only of ladders that came from merges. With no places, read `from 0 by 1 1 … 1 2` with 10,000 ones, and again with 10,001. Intersecting those two 20 KB tables took 27 s and 800 MB, and both grow with the square of the text's length. That matters if tables come from other people.
2. **Should counting a range be quick?** With 8 places, `rungs(0, 100).count()` on `from 0 by 0.00000001` took 142 s. That's usual for an iterator, and `distance_to` doesn't visit the rungs, but README.md doesn't point that out.
3. **Should README.md say where a ladder can't be used?** It offers "a `Decimal` type of your choice", but one with a range, such as `Price where 0 <= it <= 1000`, doesn't compile. Nor does a ladder in a `const`. The compiler explains both.
