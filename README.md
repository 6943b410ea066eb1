# bursts

Splits coarse totals, such as daily rainfall or monthly orders, into realistically uneven detail, and
keeps every total exactly.

Each total is divided in two at random, then each half is, and so on down to single cells. From a
detailed sample, the package learns how often such a split leaves one side empty and how lopsided the
other splits are, for each scale, size of amount and size of total. Hydrologists call this a
microcanonical cascade.

## Using it

Add it with `stet add PATH/TO/bursts local/bursts`.

```stet
import local/bursts { Block, Grid, Pattern }
import random

fn main() {
  var rng = random.new(7)

  // Two days from an hourly gauge. A real sample should be much longer.
  sample = Grid.series([
    0, 0, 0, 2, 9, 14, 3, 0, 0, 0, 0, 0, 0, 0, 0, 0, 1, 6, 2, 0, 0, 0, 0, 0,
    0, 0, 0, 0, 0, 0, 0, 0, 0, 0, 0, 0, 4, 21, 8, 8, 1, 0, 0, 0, 0, 3, 1, 0,
  ])

  // Divide three days into 24 hours each, with no more than 30 in an hour.
  pattern = Pattern.learn(sample, :each(24))
  hours = bursts.split(Grid.series([40, 0, 65]), :each(24), edit rng, pattern, limits: :each(30))
  Console.print("{hours.cells.rows[0]}")

  for scale in hours.comparison() {
    seen = scale.sample else continue
    Console.print("{scale.width} h: {scale.detail.empty_fraction.to_fixed(2)} dry, sample {seen.empty_fraction.to_fixed(2)}")
  }

  // Divide the last day's hours into quarters. The hours stay as they are.
  quarters = hours.refine(Block { left: 48, right: 72 }, :each(4), edit rng)
  Console.print("{quarters.cells.rows[0]}")
}
```

demo/main.stet is a longer example, which draws the hours and prints the whole comparison.

| To | Write |
|-|-|
| Give totals, a sample or limits | `Grid.series(values)` over time, or `Grid.new(rows)` for a map |
| Say how each total is divided | `:each(24)`, `:lengths([744, 672, 744])` for months, or `:tiles(rows, columns)` |
| Limit the fine cells | `limits: :each(30)`, or `:per_cell(grid)`. A limit of 0 closes a cell |
| Learn from a sample | `Pattern.learn(sample, parts)`. If it has closed cells, pass its limits too |
| Give or learn a rhythm | `Rhythm.new(weights)` or `Rhythm.learn(sample, rows, columns, start, limits)`. Read it by `rhythm.weights` |
| Use a rhythm | `rhythm: week, start: 72`, in `Pattern.learn`, `split` or `refine` |
| Hand out by the pack | `pack: 6`, in `split` or `refine` |
| See what was learned | `pattern.unevenness()` |
| Do without a sample | Leave the pattern out, or write `Pattern.guess(empty_chance, lopsidedness)` |
| Compare burstiness | `detail.comparison()` gives, at each scale, the fraction of empty windows, the variation and the peak, for the detail and for the sample |
| Divide a part further | `detail.refine(block, parts, edit rng)`, which may take a finer pattern, limits, a rhythm and a pack size |

Bad input fails with a `Problem` that says what's wrong, such as a total that's more than its cells'
limits can hold.

A sample should have the same unit and cell size as the detail that you want. The `:lengths` that you
give to learning are the sample's own, and needn't be those of the totals that you split. It's cut at
each of them in order, from the first cell of each row. If the sample is longer, they repeat from the
first, so twelve months serve for several years that have no leap day. The last block is cut short where
the sample ends, and any lengths left over go unused.

A pattern says how uneven values are, and not where they fall: without a rhythm there's no rush hour or
season. A burst doesn't carry on from one total into the next. Splitting takes about 16 bytes for each
fine cell, or 32 with a rhythm, and does one to several million cells a second, or as few as half a
million with a huge sample and a rhythm. A detail or a pattern keeps a copy of any `:per_cell` limits for
the comparison, at 8 bytes a cell.

## Which of the sample's splits are used

A split is drawn from the sample's splits that are like it: from the nearest 30 and any that are as near,
or from all of them if there are fewer. Two splits of one scale are alike if:
- Their amounts are within about one and a half times of each other.
- So are their blocks' fair shares of their totals. So busy days don't learn from quiet ones, even where
  a quiet day has one busy hour.
- The ratio of their two sides' weights, or of their open cells with no rhythm, rounds to the same power
  of 2. So a night hour beside a day hour is learned apart from two day hours.

If only one split is alike, it decides. **If none is, the answer is a guess,** made from the nearest that
the sample has:
1. A scale or a ratio of weights that the sample lacks is taken to be the nearest one that it has.
2. If there's still no like split, the size of the total is ignored. It always is in refining with no
   pattern. The ratio is then the one that comes nearest in ratio and amount together.
3. If no amount is within one and a half times, the nearest amount stands in.

## Rhythms

A rhythm puts rushes at the right time of day and week. This takes monthly orders to hours:

```stet
import local/bursts { Grid, Pattern, Rhythm }
import random

// `sample` has hourly orders from a 1 January that was a Monday, for some years with no leap day.
fn first_quarter(sample: Grid, edit rng: random.Rng) -> Grid {
  year: List<Int> = [744, 672, 744, 720, 744, 720, 744, 744, 720, 744, 720, 744]
  week = Rhythm.learn(sample, 1, 168)
  pattern = Pattern.learn(sample, :lengths(year), rhythm: week)

  // This year starts on a Friday, which is 96 hours into the week.
  months = Grid.series([6800, 6300, 7100])
  bursts.split(months, :lengths([744, 672, 744]), edit rng, pattern, rhythm: week, start: 96).cells
}
```

**Learn the pattern with the rhythm that you'll split with.** Otherwise the lunch rush is counted again
as a burst. A pattern doesn't bring its rhythm to a split, and refining doesn't inherit one, so each call
gives its own.

A rhythm is a grid of whole-number weights from 0 to 10,000, with at least one above 0. It repeats across
and down the fine cells, and runs on from one total into the next. `start` is its column on which the
first cell falls, 0 by default, and is refused if it isn't one of its columns. So the cell in row r and
column c has the weight in row r and column start + c, each modulo the rhythm's size. In refining, those
are the new cells, from the part's first. In learning, they're the sample's.

`Rhythm.learn` gives each place the mean of the sample's open cells that fall on it, or the mean of the
other places' means if there are none. It scales the largest to 10,000 and rounds to the nearest, but a
mean above 0 gets at least 1. It refuses a size that's under 1 or more than the sample's, and a sample
whose open cells hold nothing.

- A total's open cells average in proportion to their weights, unless those are all 0 or one's limit is
  below the total.
- A closed cell stays closed, whatever its weight.
- Cells of weight 0 count as closed, unless the total is more than its other cells can hold. Then those
  are filled, and the open cells of weight 0 share the rest as with no rhythm. Learning a pattern leaves
  them out of its splits.
- A rhythm whose weights are all equal gives exactly what no rhythm gives.
- The comparison ignores weights, so it counts a cell of weight 0 as open.

## Packs

If bottles ship in sixes, or a gauge tips every five tenths of a millimeter, give a pack size:

```stet
import local/bursts { Block, Grid }
import random

fn main() {
  var rng = random.new(7)

  // Each hour gets 0, 6, 12, 18, 24 or 30 bottles.
  hours = bursts.split(Grid.series([600, 0, 42]), :each(24), edit rng, limits: :each(30), pack: 6)
  Console.print("{hours.cells.rows[0]}")

  // Refining doesn't inherit the pack size, so give it again.
  quarters = hours.refine(Block { left: 0, right: 24 }, :each(4), edit rng, pack: 6)
  Console.print("{quarters.cells.rows[0]}")
}
```

The pack size is 1 by default, and one under 1 is refused with `:pack_too_small`. It works with limits and
rhythms, over time and on maps. Totals, limits, samples, cells and the comparison all still count single
items. Learning takes no pack size, and a sample that came in packs serves as it is. With no sample, two
packs land on one side as often as two single items would.

**If a total fits its cells with a weight above 0 as whole packs and at most one part pack, it goes out
that way.** In sixes, 40 is six whole packs and a part pack of 4, so with limits of 21 and 23 it gives 18
and 22. A cell with a limit of 20 stops at 18, or takes a part pack of 1 or 2 as well.

Totals are still exact, and those that fit are still never refused. So packs are broken in the two cases
below. To rule them out, round your limits down to whole packs.

| Packs are broken when | For example, in sixes |
|-|-|
| The total fits, but not in packs | 24 in three cells with a limit of 10 gives 6, 8 and 10, in any order |
| Cells of weight 0 would otherwise get something before the others are full to the last item | 18 with the weights 0, 1, 1, 0 and a limit of 10 gives 8 and 10 to the middle cells |

## Closed cells in the comparison

Each window counts by its amount per open cell, which is the sum of its open cells over their number, and
all three figures are worked out from those amounts. A window with no open cell is left out. So a shop
with 10 orders in every open hour shows no burstiness, whatever its opening hours.

The detail's closed cells come from the limits of the split or refining that made it. The sample's come
from the limits that it was learned with, and what it holds in them is ignored. If a scale leaves the
sample no window, the sample has no figures there. If it leaves the detail none, the figures are those of
an empty detail: an empty fraction of 1, a variation of 0 and a peak of 1.

## How close the detail comes to the sample

On made-up rain and orders that are split from days to hours, and on maps in tiles of 8 by 8, the
fraction of empty windows is within 0.04 of the sample's at each scale of the comparison, and the
variation is within 15%. So it is for steady orders that are split from months of uneven length. It
hasn't been tried on real measurements.

A sample may mix kinds of day. Take steady days, and rushes whose totals are at least twice or at most half
as large. A total within 10% of either kind's then has that kind's variation, within 25%, and the steady
days have no gaps.

Closed cells are cut around, so that the two sides of a split have similar counts of open cells. On
steady orders, each open cell's variation is then within 20% of the sample's, wherever the closed ones
lie. On a map it's within 40%, since a shape such as a cross can't be cut evenly.

Made-up orders that are learned and split from months with their weekly rhythm are as close, at each
scale from 186 hours down. Their shares before 6:00, in the hour from noon and on weekends are right to
half a point. One hour of the day, taken alone, varies within 15% as much as the sample's. If the pattern
is learned without the rhythm, the detail has about 1.4 times the variation by the hour, and 2.2 times at
186 hours, and a quiet hour may get a busy one's load.

With steep rhythms, such as 2 orders an hour by night and 500 by day, each quiet or busy cell's variation
is within 40% of the sample's. That stops where one cell gets rare clumps that are larger than its
neighbor's usual amount, since every total's cells still have to average by their weights. A cell that
averages 1 in clumps of 4, beside a steady one that averages 2, has about 0.75 times its variation, and
the neighbor 1.5 times.

Rain in packs of 5, and those monthly orders in packs of 6, are as close as single items if the sample
came in the same packs. So are orders of about one pack an hour with a daily rhythm, even from a sample
of 14 days. Packs that the sample didn't come in can make the detail much burstier than it.

**The likeness stops for long bursts, or a rhythm that you don't give, in windows that don't line up
with the splits.** The package learns each halving by itself, and forgets the order within each half. A
real week always has one weekend, but a week of the detail may have several quiet spells or none.

| Made-up data, split with no rhythm | Windows | The detail has |
|-|-|-|
| Orders with a daily and a weekly rhythm, from months of uneven length | 186 hours | about twice the sample's variation |
| The same | 372, 744 and 12 hours | about 1.5, 1.2 and 1.2 times |
| The same, from months that all have 744 hours | 186 hours, lined up with the splits | the sample's variation, within 15% |
| The same | 186 hours, three days later | about twice |
| Rain, from months of uneven length | days | 2 to 6 fewer dry days in 100 |
| Rain, from days that start at midnight | days that start at 9:00 | 4 to 8 fewer dry days in 100 |

These are examples, and not bounds: other orders with a rhythm have given 2.5 times at 186 hours. So
read `comparison()` for your own data. Its windows start at the first cell, so it won't show what
happens in windows that start elsewhere.

## Limits and averages

If the open cells of a total all have one weight, as they do with no rhythm, and all have the same limit
or none, each gets the same amount on average. That holds for any shape, wherever the closed cells lie,
however tight the limit, and when refining. Single totals are still bursty, though less so as they near
what their cells can hold. Giving no limits gives exactly the detail that `:each(Int.max_value())` does.

Otherwise, limits below the total may shift averages. The rule is that **each split shares its amount by
the sums of the weights of the two sides' open cells, on average, or by their counts if there's no
rhythm. A side that can't hold that share is filled, and the other gets the rest.** So with the weights
1, 1, 4 and 4 and a limit of 30 on each cell, 100 averages 20, 20, 30 and 30.

That doesn't promise equal averages, even where they'd be possible, or between two cells with the same
limit. What a cell can't hold goes to those in its own half: 100 in four cells with limits of 1, 100,
100 and 100 averages about 1, 49, 25 and 25. Nor do averages follow the size of the limits, and a cell
with a low limit may be full nearly every time. With a pack size, a side is filled once its cells hold all
the whole packs that they can: 24 in sixes, with the weights 1, 9 and a limit of 20, gives 6 and 18. A side
that can hold its share, but not in whole packs, may average less: 18 in sixes, with limits of 11 and 100,
always gives 6 and 12.

## What's proved

For every call of `split` or `refine` that returns:
- Each total is exactly the sum of its cells, and has as many cells as you asked for. The two sides of
  every split add up to their parent.
- No cell is negative or above its limit, and both sides of every split can hold their shares.
- At every split, a side that can't hold its fair share is filled, so each of its cells holds all the
  whole packs that it can. A side's fair share is in proportion to the sum of its open cells' weights, as
  "Rhythms" lays them out, or to their count with no rhythm.
- A cell of weight 0 gets something only when all its total's cells with a weight above 0 are full, to the
  last item.
- A total's cells hold whole packs, except for one that also gets any remainder, if its cells with a weight
  above 0 have room for its whole packs and then for the remainder in one of them. So they do if each of
  its limits is a whole number of packs, or no less than the total. For other totals, nothing is proved
  about how many packs are broken.
- If both sides of a split have open cells, neither has over four times as many as the other.
- Refining takes the part's cells, unchanged, as its totals, so the finer cells add up to them. It
  can't change the detail that it starts from.

Where these rules speak of splits, a total's cells of weight 0 are divided by themselves, as if they all
had one weight.

**Totals that fit are never refused.** `split` and `refine` succeed exactly when all of these are true:
- Each total gets at least one cell, `:lengths` has one length for each column, and the detail has at
  most 2^48 rows and cells.
- The limit isn't negative, or the grid of limits has the size of the detail.
- If there's a rhythm, the start is one of its columns.
- The pack size is at least 1.
- The part to refine has a cell, and is inside the detail.
- No total is more than the sum of its cells' limits. If only this is false, the call fails with
  `:no_room` and the first such total in reading order.

A refused call uses no random numbers. `Grid.new` and `Grid.series` accept every rectangle of up to 2^48
values that has no negative one, and keep its values as they are. `Rhythm.new` accepts just the grids
that "Rhythms" describes, and keeps their weights. `Rhythm.learn` is refused just for the reasons there,
or for limits that don't suit the sample, and gives a valid rhythm of the size that you asked for. Its
weights are only tested.

**Averages are proved only for one kind of split:** that of single items, where a side's limits can't hold
the whole amount. Given fair random numbers, the share that's chosen for each side averages exactly its
fair share, or the nearest share that fits. If the open cells have one limit and one weight, the fair
shares always fit. All other averages are only tested, including those of your cells, those with no
limits and those with packs.

**Learning counts the sample's splits correctly.** So `splits` and `empty_fraction` in `unevenness()` are
right.
- Each split is counted once, at its own scale, and counts as empty just if it leaves a side empty.
- No split that's counted sets cells of two of the sample's totals against each other.
- Closed cells, cells of weight 0, splits with a closed side and amounts under 2 are left out. Learning
  says that there's nothing to learn only if that leaves no split.

**A lookup finds enough like splits,** with a rhythm or without. If any of a scale's splits is like the new
one, it finds at least 30, or as many as there are, and never more than there are. Only that count is
proved, given the sizes and ratios that were noted for each split. Noting those, which splits are found,
and how a new split is drawn from them, are only tested.

**The comparison measures the right windows.** It starts at the size of a total, has every halving down
to one cell, and is empty only if there are no totals. At each scale it uses just the whole windows that
have an open cell, side by side, and takes the sum and the number of each one's open cells. The detail's
open cells are those of the call that made it, and the sample's are those that it was learned with.

If every open cell of a detail holds the same amount, and that isn't 0, then at every scale its variation
is exactly 0 and its peak is exactly 1, wherever its closed cells lie. Its empty fraction is 0 too, unless
no whole window of that scale has an open cell.

No call panics, whatever its input, and splitting, refining, learning and comparing always end. That
doesn't cover running out of memory, so put your own limit on a count of cells that comes from outside.

## What's only tested

- The lopsidedness that's learned, the `cells` of a scale, and which of the sample's splits a new one is
  drawn from, all against a plain version, with and without a rhythm. So are a learned rhythm's weights.
- The floating-point formulas that give the comparison's figures, against a plain version, and that its
  windows start from the median if the totals differ in length.
- How close the detail comes to the sample. Those tests do their own measuring, without `comparison`.
- The averages of whole calls, as "Limits and averages" gives them. Equal averages are tested on
  generated shapes, closed cells, limits and patterns, and so are averages in proportion to weights.
- That equal weights give the same pattern and detail as no rhythm, and that cells of weight 0 share
  what's left just as with no rhythm.
- That a seed gives the detail that was recorded for it, that a pack size of 1 gives what none gives, and
  that with no sample, packs fall just as single items do.
- That a total that doesn't fit in packs still gets as many whole packs as can be. With no rhythm and a
  shared limit, it also gets as few part packs as can be.
- That no limits give the same detail as the largest limit.
- That splitting and refining never copy the sample, what was learned from it, or the rhythm.
- How uneven a split is when limits rule out some of its outcomes.
- That a split is fair when each side could hold the whole amount, as with no limits.
- That the same random numbers give the same detail, and that correcting one total leaves the others'
  cells alone. The compiler does check that learning, splitting and refining use no clock, no other
  source of chance, and nothing else from outside.
- Which `Problem` is given for a bad grid, parts, limits or rhythm.
