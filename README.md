# ladder
Numbers that may take only certain values, such as price ticks or preferred sizes. Build a `Ladder` of the values that are allowed, and then step along it, measure distances in rungs, and snap other numbers onto it. Rungs are in a `Decimal` type of your choice, so everything is exact. For whole numbers, use `Decimal(0)`.

Add it to a project with `stet add PATH/TO/THIS/FOLDER local/ladder`. Your code can be marked `must only panic explicitly` or `must terminate`, but not `must not panic`, for which Stet doesn't accept this package's proofs.

```stet
import local/ladder { Band, Ladder }

type Price = Decimal(2)
type Rate = Decimal(3)

test "prices move by ticks" {
  ticks = Ladder<Price>.from_bands([
    Band { from: 0.01, to: 3, step: 0.01 },
    Band { from: 3, step: 0.05 },  // This band has no end.
  ])

  bid = ticks.snap(2.98, :floor).rung
  ask = ticks.snap(3.12, :ceiling).rung
  expect ask.value == 3.15 and bid.distance_to(ask) == 5
  expect bid.up(3)?.value == 3.05

  marked_up = ask.times<Rate>(1.075, :floor)
  expect marked_up.rung.value == 3.35 and "{marked_up.remainder}" == "0.03625"
}
```

demo/main.stet is a whole program to start from. Build it with `stet build demo/main.stet -o tmp/demo`, and run tmp/demo.

## Ladders
| Call | What it gives |
|-|-|
| `Ladder<D>.from_bands(bands)` | Evenly spaced bands, from low to high. Each includes both its ends, so `to` has to be on a step. The last needs no `to`. |
| `Ladder<D>.from_list(values)` | Just those values, which may be in any order. |
| `Ladder<D>.from_decades(pattern, from, to)` | A pattern such as `[1, 2, 5]` at each power of ten. `to` can be left out. |
| `Ladder<D>.from_table(text)`, `to_table()` | A ladder from text, or as text. See Tables. |
| `to_table_with_places(places)` | The same table, with that many decimal places in each number. |
| `first_difference(other)` | The lowest value that's on just one of the two, or none if they have the same rungs, however they were built. |
| `merge(other)` | The ladder with every rung of both. |
| `intersect(other)` | The ladder of shared rungs, or none if there aren't any. |
| `has(value)`, `rung(value)` | Whether a value is exactly on a rung, or that `Rung` if it is. |
| `bottom()`, `top()`, `rung_at(index)`, `size()` | Rungs by position, from 0, and how many there are. |
| `rungs(from, to)` | An iterator over the rungs in a range. Either bound can be left out. |
| `snap(value, direction)` | A `rung` and a `remainder`, which add up to the value. |
| `snap_decimal(value, direction)` | The same for a value of another Decimal type, such as one with more places. |

## Rungs
A `Rung` has a `value`, an `index` and its `ladder`. Compare rungs by their values.

| Call | What it gives |
|-|-|
| `up(n)`, `down(n)` | The rung that's `n` steps away (1 by default), or none if the ladder ends first. |
| `distance_to(other)` | The steps up to the other rung, negative if it's lower. It fails if that value isn't on this ladder. |
| `plus(amount, direction)`, `minus(amount, direction)` | The snapped sum or difference. |
| `times(factor, direction)` | The snapped product. The factor can be of any Decimal type. |

A direction is `:floor` (at or below), `:ceiling` (at or above), `:nearest` (a tie goes to the higher rung) or `:nearest_ties_low`. A snap fails if there's no rung in that direction, or if the number or its remainder is too large for its type.

`times` and `snap_decimal` give the remainder as an `Exact`, which keeps every decimal place. You can print it, and it has `is_zero()`, `to<D>()` (none if that would round), `round<D>(rounding)`, `units()` and `places()`.

## Tables
```stet
test "a table is read, written and compared" {
  ticks = Ladder<Price>.from_table("""
    # Options
    from 0.01 by 0.01
    from 3 by 0.05
    """)
  expect ticks.to_table() == "from 0.01 to 2.99 by 0.01\nfrom 3.00 by 0.05\n"

  reissued = Ladder<Price>.from_table("from 0.01 by 0.01\nfrom 5 by 0.05")
  expect ticks.first_difference(reissued) == 3.01
}
```

| Row | Its rungs |
|-|-|
| `from 1 to 5 by 0.05` | A band. Several steps, as in `by 0.1 0.4`, are taken in turn, over and over. `to` has to be a rung. |
| `from 1 to 1000 decades 1 2 5` | A pattern at each power of ten, as in `from_decades`. |
| `at 470 100 510` | A list, which starts at its lowest value and ends at its highest. |

- Rows go from low to high, one on each line. A row may start where the one before ends, or above that.
- A `from` row with no `to` goes on to just short of the next row's start, which has to be above its own. As the last row, it has no end.
- Words are in lower case, separated by spaces or tabs. Lines end in LF or CRLF, and any other CR is refused, even in a comment. Blank lines are ignored, as is anything from `#` to the line's end.
- A number is an optional minus, digits, and optionally a point and more digits. It's never rounded, though extra zeros are fine.

A refusal is a `TableError`, which prints as a sentence. It has a `line`, counting every line from 1, and a `cause`:

| What's at fault | `TableCause` |
|-|-|
| The table has no rows | `:no_rungs` |
| A CR has no LF directly after it | `:lone_cr`, whatever else is wrong |
| A row | `:not_a_row`, or `:out_of_order` for the later of two |
| A number | `:not_a_number`, `:too_many_places`, `:too_large` |
| A band | `:step_not_positive`, `:end_not_a_rung` |
| A pattern | `:start_not_positive`, `:pattern_not_positive`, `:pattern_needs_more_places`, `:pattern_has_no_rung` |

`to_table` writes any ladder, with all of its type's places. Plain bands take at most a row each, and an endless one has no `to`. Lists and patterns are written with `at`, and a merge's cycles as bands with several steps. Ladders with the same rungs may be written differently, so compare them with `first_difference`.

`to_table_with_places` writes the same rows with 0 to 18 places, which may be fewer or more than the type has.

```stet
test "a table is written with fewer places" {
  ohms = Ladder<Price>.from_list([4.7, 100, 470])
  expect ohms.to_table_with_places(1) == "at 4.7 100.0 470.0\n"
  expect ohms.to_table_with_places(0) fails :too_few(1)
}
```

It only adds or drops zeros, and never rounds. A refusal is a `PlacesError`: `:out_of_range` if the count isn't from 0 to 18, or `:too_few(needed)` with the fewest places that would do.

## Cost
A band takes the same memory however many rungs it has. A step or a snap is a few binary searches, and a snap onto ten bands takes 100 to 150 ns.

Reading a table takes time and memory by the length of its text. Writing one takes time and text by the ladder's memory, whatever places you choose.

`first_difference` stores nothing, and its time goes by the bands and steps that the ladders store, however many rungs those make. It compares 100,000 plain bands with a band of 100,000 steps in under a second, and two merges that each store 13 million rungs in 10 s. It's slowest where one table has a very long cycle, and the other repeats it in many rows that mix long cycles with short ones: a 2 MB table that was made for that took 21 s.

**`merge` and `intersect` can take very long or run out of memory, and nothing limits them.** Both work through each pair of overlapping rows, one from each ladder, so their costs add up over those pairs. A row's *period* is the sum of its steps. A pair's *common cycle* is as long as the least common multiple of their periods, or their overlap if that's shorter. A merged ladder's row can have millions of steps, and `to_table` shows them.

### Merging
`merge` stores the rungs in each common cycle, so steps of 0.02 and 0.05 merge into six stored rungs, however far they go. If it takes less memory, it keeps one ladder's row instead, and splits that at each rung that the other adds. So adding few rungs to an evenly spaced band stores little, however many rungs the two share, and whichever comes first.

- **Memory** otherwise goes by the rungs in the common cycles, which take 16 bytes each during the merge. With two places, endless bands with steps of 10,000.03 and 10,000.33 take 30 MB. With eight, 0.33333333 and 1 take 2 GB. Each further merge can multiply that, even with a short list. If the steps come from someone else, limit `size()` first, since a merge never stores more rungs than its two ladders have.
- **Time** goes by what's stored, and by the sparser row's rungs in each common cycle, which are visited even if they add nothing. So it can go by one ladder's rows times the other's steps. That 30 MB merge has 2 million steps, and merging it with every cent takes 0.6 s. If the cents are in 30 rows that start 10,000,000,000 apart, it takes 15 s.

### Intersecting
`intersect` solves for where two bands meet, so it's quick if each has one step, however large.

- **Memory** goes by the shared rungs in the common cycles, at 8 bytes each, even if they turn out to be evenly spaced. For each pair of rows, that can be the product of their numbers of steps, whether those came from a table or a merge.
- **Time** goes by that product for each pair of rows, or by the sparser row's rungs in their common cycle if those are fewer.

So with no places, `from 0 by 1 1 … 1 2` with 10,000 ones and the same with 10,001 have 100 million rungs in their common cycle, and intersecting them takes 27 s and 765 MB.

Merges that were quick can be far worse. With two places, merge `from 0 to 100000000 by 0.02` with `from 0 to 100003000 by 1000.03`, and separately with `from 0 to 100019000 by 1000.19`. Each has 100,000 steps, and their common cycle is their whole overlap. So intersecting them lists all 5 billion rungs of the first band, which would take 40 GB and about half an hour.

## What's proved
These are proved for ladders whose type has 0, 2, 4, 8 or 18 places. A factor, or a number for `snap_decimal`, can be of any of those five types, and needn't match the ladder's.
- A ladder has exactly the rungs of its bands, list or pattern. They're refused just when they're faulty or have no rungs, and an error about bands or a pattern names a real fault, at the right position.
- Every `Rung` is on the ladder that it came from and keeps that ladder, whichever call made it.
- `rungs` gives just the rungs in its range, each once, from low to high.
- Stepping up and back, or down and back, returns to the start, and a single step never skips a rung.
- A distance is the one number of steps that leads from the first rung to the second. A ladder's size is one more than the distance between its ends.
- A number, a sum, a difference or a product snaps to the nearest rung in the direction asked for, with ties as above. The rung and the remainder add up to it exactly.
- A snap succeeds just when there's a rung in that direction and nothing is too large for its type. Otherwise its error names the cause.
- Snapping in one direction never reverses the order of two numbers of one type, two sums or differences, or two products whose factors have one type.
- A merge has just the rungs that are on either ladder, and an intersection just those on both.
- Any ladder's table, written with its type's places or fewer, is accepted when it's read back in the same type, and gives exactly the same rungs.
- With any chosen places, a table has the same rows and words in the same order, and each number has its exact value and just that many places. The type's own count gives the same text as `to_table`.
- A count of places is refused just when it's out of range, or would drop a digit other than 0 from a number that `to_table` writes. The error says which, and `:too_few` has the fewest places that those numbers need.
- A count of places that suits two ladders also suits their merge and their intersection.
- A ladder that's read from a table has exactly the rungs that its rows describe. The rows are refused just when there are none or one breaks a rule, and the error names a real fault. Turning text into rows is proved only if the whole table is spelled as this package writes it, with the type's places or fewer. For other text, such as most tables written by hand, that part is only tested.
- No table is accepted if it has a CR with no LF directly after it.
- `first_difference` gives none just when the rungs are the same, and otherwise the lowest value that's on just one ladder, whichever is compared with which.
- An `Exact`'s `to` gives the equal value if the type has one, and otherwise none. `round` gives the one value that the rounding calls for, ties included, and none just when the type is too small for it. `is_zero` is true just for zero.
- No call panics or runs forever, whatever text `from_table` is given. This leaves out printing a rung, an `Exact` or an error, and running out of memory, which a merge or an intersection can do.

The proofs stop at those five types, which proofs/types.stet chooses. Types with other places run the same code, and tests compare their `times` and `snap_decimal` with a search of every rung.

These are only tested:
- Printing a rung, an `Exact` or an error.
- That a merge which adds few or no rungs to a band stores little (test/large_merges.stet has the largest), and that intersecting bands of one step is quick. The times and sizes under Cost were measured by hand.
- Reading other spellings, such as comments, tabs, CRLF and extra zeros, refusing what isn't a row or a number that the type holds, counting lines, and the error for a lone CR.
- That a table written with more places than its type has reads back as the same rungs.
- Which rows `to_table` chooses, and that reading, writing and comparing are quick (test/large_tables.stet).
- That a new project can add the package and run the examples above (test/readme.sh).
- That a program which makes every call can be released, with any number of places, and if it's marked `must only panic explicitly` or `must terminate` (test/release_every_call.sh, and slow/ for all 19 types).

Tests also compare stepping, ranges, snapping, combining and tables with plain lists and sets. To check it all, run `stet prove --thorough` and `stet test --thorough --scripts`. The proofs take three to six minutes on four cores the first time.
