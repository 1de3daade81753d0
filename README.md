# ladder
This is a Stet package for numbers that may take only certain values, such as price ticks or preferred sizes. The allowed values make a *ladder*, and each one is a *rung*. You can snap any number onto a ladder, step along it, and count the rungs between two values. Rungs are in a `Decimal` type that you choose, so every answer is exact. For whole numbers, use `Decimal(0)`.

## Getting started
Make a project, and add the package to it.

```sh
stet new prices tool empty
cd prices
stet add PATH/TO/THIS/FOLDER local/ladder
```

Put this in src/main.stet. It describes prices that go up by a cent as far as 3.00, and by five cents after that.

```stet
import local/ladder { Band, Ladder }

type Price = Decimal(2)
type Rate = Decimal(3)

fn main() {
  ticks = Ladder<Price>.from_bands([
    Band { from: 0.01, to: 3, step: 0.01 },
    Band { from: 3, step: 0.05 },  // This band has no end.
  ])

  bid = ticks.snap(2.98, :floor).rung
  ask = ticks.snap(3.12, :ceiling).rung
  Console.print("From {bid} to {ask} is {bid.distance_to(ask)} ticks")
  if bid.up(3) is some(better) { Console.print("Three ticks above {bid} is {better}") }

  marked_up = ask.times<Rate>(1.075, :floor)
  Console.print("{ask} * 1.075 snaps to {marked_up.rung}, leaving {marked_up.remainder}")
}
```

Then `stet run src/main.stet` prints this:

```text
From 2.98 to 3.15 is 5 ticks
Three ticks above 2.98 is 3.05
3.15 * 1.075 snaps to 3.35, leaving 0.03625
```

A snap gives a `rung` and a `remainder`, which add up to your number. Its direction is `:floor` (at or below), `:ceiling` (at or above), `:nearest` (a tie goes to the higher rung) or `:nearest_ties_low`. It fails if there's no rung in that direction, or if the number or its remainder is too large for its type.

You can also read a ladder from a text *table*, and merge, intersect or compare two ladders. demo/main.stet is a longer example.

## What's proved
These are proved for types with 0, 2, 4, 8 or 18 places, and for any mix of those five.

- **Building.** A ladder has exactly the rungs of its bands, list or pattern. Those are refused just when they're faulty or have no rungs, and an error about bands or a pattern names a real fault, at the right position.
- **Stepping.** Every `Rung` is on the ladder that it came from. Stepping and then stepping back returns to the start, and a single step never skips a rung. Distances and sizes count steps exactly, and `rungs` gives just those in its range, once each and in order.
- **Snapping.** A number, a sum, a difference or a product snaps to the nearest rung in your direction, and the remainder is exact. A snap fails just as described above, and names the cause. Snapping in one direction never reverses the order of two numbers of one type, two sums or differences, or two products whose factors have one type.
- **Remainders.** An `Exact` converts to the equal value if the type has one, rounds as you ask, and knows whether it's zero.
- **Combining and comparing.** A merge has just the rungs that are on either ladder, and an intersection just those on both. `first_difference` finds the lowest value that's on just one, or none if they have the same rungs.
- **Reading.** A table's ladder has exactly the rungs that its rows describe. The rows are refused just when there are none or one breaks a rule, and the error names a real fault. No table is accepted if it has a CR with no LF directly after it.
- **Writing.** A table that's written with its type's places or fewer reads back in that type as the same rungs. Choosing the places changes only the zeros that end its numbers. A count is refused just when it's out of range or would drop another digit, and `:too_few` has the fewest that would do. A count that suits two ladders also suits their merge and their intersection.
- **Safety.** No call panics or runs forever, whatever text it's given. That leaves out printing, and running out of memory, which a merge or an intersection can do.

## What's only tested
- Types with other numbers of places run the same code, and are only tested.
- Turning text into rows is only tested, unless the whole table is spelled as this package writes it, with the type's places or fewer. That leaves out most tables written by hand, and those written with extra places. Refusing what isn't a row or a number, counting lines and the error for a lone CR are only tested too.
- Tests check which rows `to_table` chooses, and how a rung, an `Exact` or an error is printed.
- Tests check that reading, writing, comparing and intersecting plain bands are quick, and that a merge which adds few rungs to a band stores little. The figures under Cost were measured by hand.
- Scripts check that this page's examples run, and that a program which makes every call can be released.

To check it all, run `stet prove --thorough` and `stet test --thorough --scripts`. The proofs take several minutes the first time. AGENTS.md says where things are.

## The calls
These make or use a `Ladder<D>`, where D is your Decimal type.

| Call | What it gives |
|-|-|
| `from_bands(bands)` | Evenly spaced bands, from low to high. Each includes both its ends, so `to` has to be on a step. The last needs no `to`. |
| `from_list(values)` | Just those values, which may be in any order. |
| `from_decades(pattern, from, to)` | A pattern such as `[1, 2, 5]` at each power of ten. `to` can be left out. |
| `from_table(text)`, `to_table()`, `to_table_with_places(places)` | A ladder from text, or as text. |
| `merge(other)`, `intersect(other)` | The ladder with every rung of both, or with just the shared ones, if there are any. Either ladder may be endless. |
| `first_difference(other)` | The lowest value that's on just one of the two, if there is one. |
| `has(value)`, `rung(value)` | Whether a value is exactly on a rung, or that `Rung` if it is. |
| `bottom()`, `top()`, `rung_at(index)`, `size()` | Rungs by position, from 0, and how many there are. |
| `rungs(from, to)` | An iterator over the rungs in a range. Either bound can be left out. |
| `snap(value, direction)`, `snap_decimal(value, direction)` | The snapped value. The second takes any Decimal type. |

A `Rung` has a `value`, an `index` and its `ladder`. Compare rungs by their values.

| Call | What it gives |
|-|-|
| `up(n)`, `down(n)` | The rung that's `n` steps away (1 by default), or none if the ladder ends first. |
| `distance_to(other)` | The steps up to the other rung, negative if it's lower. It fails if that value isn't on this ladder. |
| `plus(amount, direction)`, `minus(amount, direction)` | The snapped sum or difference. |
| `times(factor, direction)` | The snapped product. The factor can be of any Decimal type. |

`times` and `snap_decimal` give the remainder as an `Exact`, which keeps every decimal place. You can print it, and it has `is_zero()`, `to<D>()` (none if that would round), `round<D>(rounding)`, `units()` and `places()`.

## Tables
A table describes a ladder as text. If you add this to the program above, `stet test` runs it.

```stet
test "a table is read, written and compared" {
  ticks = Ladder<Price>.from_table("""
    # Options
    from 0.01 by 0.01
    from 3 by 0.05
    """)
  expect ticks.to_table() == "from 0.01 to 2.99 by 0.01\nfrom 3.00 by 0.05\n"

  reissued = Ladder<Price>.from_table("from 0.01 by 0.01\nfrom 5 by 0.05")
  expect ticks.first_difference(reissued) == 3.01

  ohms = Ladder<Price>.from_list([4.7, 100, 470])
  expect ohms.to_table_with_places(1) == "at 4.7 100.0 470.0\n"
  expect ohms.to_table_with_places(0) fails :too_few(1)
}
```

| Row | Its rungs |
|-|-|
| `from 1 to 5 by 0.05` | A band. Several steps, as in `by 0.1 0.4`, are taken in turn, over and over. `to` has to be a rung. |
| `from 1 to 1000 decades 1 2 5` | A pattern at each power of ten, as in `from_decades`. |
| `at 470 100 510` | A list, which starts at its lowest value and ends at its highest. |

Rows go from low to high, one on each line, and each may start where the one before ends, or above that. A `from` row with no `to` goes on to just short of the next row's start, which has to be above its own. As the last row, it has no end.

Words are in lower case, separated by spaces or tabs. Lines end in LF or CRLF, and any other CR is refused, even in a comment. Blank lines are ignored, as is anything from `#` to the line's end. A number is an optional minus, digits, and optionally a point and more digits. It's never rounded, though extra zeros are fine.

A refusal is a `TableError`, which prints as a sentence. It has a `line`, counting every line from 1, and a `cause`.

| What's at fault | `TableCause` |
|-|-|
| The whole table | `:no_rungs`, `:lone_cr` |
| A row | `:not_a_row`, or `:out_of_order` for the later of two |
| A number | `:not_a_number`, `:too_many_places`, `:too_large` |
| A band | `:step_not_positive`, `:end_not_a_rung` |
| A pattern | `:start_not_positive`, `:pattern_not_positive`, `:pattern_needs_more_places`, `:pattern_has_no_rung` |

`to_table` writes all of the type's places. A plain band takes at most one row, with no `to` if it's endless. Lists and patterns are written with `at`, and a merge's cycles as bands with several steps. Ladders with the same rungs may be written differently, so compare them with `first_difference`.

`to_table_with_places` writes the same rows with 0 to 18 places, and never rounds. It fails with a `PlacesError`, which is `:out_of_range` or `:too_few(needed)`.

## Limits
- A table has no mark for its end, so one that's cut short can be accepted, with other rungs.
- Counting a range of `rungs` visits each one, which takes about 1.5 s for 100 million. `distance_to` doesn't visit them.
- A ladder of a Decimal type with a `where` clause doesn't compile, and nor does a ladder in a `const`.
- Your program can be marked `must only panic explicitly` or `must terminate`. One that's marked `must not panic` builds but can't be released, since Stet doesn't accept this package's proofs for that.

## Cost
A band takes the same memory however many rungs it has. Steps and snaps are binary searches, and a snap onto ten bands takes 100 to 150 ns. Reading a table costs time and memory by the length of its text, and writing one by the ladder's memory.

`first_difference` stores nothing, and its time goes by the bands and steps that the ladders store. Two merges that each stored 13 million rungs took 10 s. It's slowest where many rows repeat parts of the other table's very long cycle, and a 2 MB table that was made for that took 21 s.

**`merge` and `intersect` can take very long or run out of memory, and nothing limits them.** Their costs add up over each pair of overlapping rows, one from each ladder. They go by the pair's *common cycle*, which lasts until the two rows' steps line up again, or their overlap ends. A merged ladder's row can have millions of steps, and `to_table` shows them.

- **A merge's memory** is small if it adds few rungs to an evenly spaced band. Otherwise it takes 16 bytes for each rung in the common cycles, so with eight places, endless bands by 0.33333333 and by 1 take 2 GB. Each further merge can multiply that, even with a short list. If the steps come from someone else, limit `size()` first, since a merge never stores more rungs than its two ladders have.
- **A merge's time** also goes by the sparser row's rungs in each common cycle, even if they add nothing. So it can go by one ladder's rows times the other's steps: 30 long rows against 2 million steps took 15 s.
- **An intersection** is quick if each row has one step, however large. Otherwise its time can go by the product of the two rows' numbers of steps. So can its memory, at 8 bytes for each shared rung in the common cycles, even if those are evenly spaced. Two rows of about 10,000 steps took 27 s and 765 MB.
- **Intersecting merges** can be far worse, even if they were quick to make. Merging `from 0 to 100000000 by 0.02` with as long a band by 1000.03, or by 1000.19, gives a row of 100,000 steps. Intersecting those two would take about 40 GB and half an hour.
