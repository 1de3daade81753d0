# Inside the package
ladder.stet has the public calls. It turns each Decimal into a count of its smallest units, such as cents, and everything in this folder works on those Ints.

## Terms
A ladder's rungs are a `Grid`. Four types describe a range of values, and only the first is stored in a grid.

| Type | What it is | What it knows about the rungs |
|-|-|-|
| `Run` | A stored part of a grid, in which one cycle of rungs repeats | It lists the cycle, which is never empty |
| `Stretch` | A range over which one or two grids repeat, such as part of a run or the gap between two | Only how often they repeat |
| `Piece` | What a merge or an intersection has in one stretch | It lists the cycle, and becomes a run unless that's empty |
| `Cover` | A range in which a merge can just keep one grid, perhaps across many stretches | Only which grid has them all |

Say that one grid is a run from 0 to 100 by 2, and another is a run from 50 to 200 by 5. They have a stretch from 50 to 100, with a period of 10. A merge's piece there has the cycle 50, 52, 54, 55, 56, 58, and an intersection's has just 50. From 0 to 49 the first grid has all the rungs, so that can be a cover.

## Modules
| Job | Modules |
|-|-|
| Storing rungs | grid.stet and run.stet |
| Expanding a pattern | decades.stet |
| Snapping | snapping.stet, with exact.stet for a remainder that has more places |
| Merging | merging.stet, with covers.stet and pieces.stet |
| Intersecting | intersecting.stet, with series.stet and pieces.stet |
| Comparing | compare.stet |
| Working through two grids, for those three | stretches.stet |

tables/ goes between text and a grid by way of rows.

| Job | Module in tables/ |
|-|-|
| From text to rows | reading.stet |
| From rows to a grid | building.stet |
| From a grid to rows | describing.stet |
| From rows to text | writing.stet |
| Counting the places that rows need | precision.stet |
| Saying what rows mean, how they're spelled, and why a table is refused | rows.stet, spelling.stet and causes.stet |
