# bursts

This Stet package splits coarse totals, such as daily rainfall or monthly orders, into realistically
uneven detail, and keeps every total exactly. Use it when you need plausible figures by the hour, or on a
finer map, than you have measured.

It divides each total in two at random, then each half, and so on down to single cells. From a detailed
sample, it learns how often such a split leaves one side empty, and how lopsided the other splits are.
Hydrologists call this a microcanonical cascade.

## Splitting totals

In your project, run `stet add PATH/TO/bursts local/bursts`. Then save this as src/main.stet, and run it
with `stet run`.

```stet
import local/bursts { Block, Grid, Pattern }
import random

fn main() {
  var rng = random.new(7)

  // Learn from two days of an hourly gauge. A real sample should be much longer.
  sample = Grid.series([
    0, 0, 0, 2, 9, 14, 3, 0, 0, 0, 0, 0, 0, 0, 0, 0, 1, 6, 2, 0, 0, 0, 0, 0,
    0, 0, 0, 0, 0, 0, 0, 0, 0, 0, 0, 0, 4, 21, 8, 8, 1, 0, 0, 0, 0, 3, 1, 0,
  ])
  pattern = Pattern.learn(sample, :each(24))

  // Divide three days into 24 hours each, with no more than 30 in an hour.
  hours = bursts.split(Grid.series([40, 0, 65]), :each(24), edit rng, pattern, limits: :each(30))
  for day in hours.cells.rows[0].chunks(24) { Console.print("{day}") }

  // Divide the last day's hours from noon to 18:00 into half hours. The hours stay as they are.
  halves = hours.refine(Block { left: 60, right: 66 }, :each(2), edit rng)
  Console.print("{halves.cells.rows[0]}")
}
```

It prints the three days, and then the half hours:

```text
[1, 1, 1, 0, 0, 0, 4, 1, 1, 12, 1, 9, 0, 1, 1, 0, 0, 0, 0, 0, 0, 1, 5, 1]
[0, 0, 0, 0, 0, 0, 0, 0, 0, 0, 0, 0, 0, 0, 0, 0, 0, 0, 0, 0, 0, 0, 0, 0]
[0, 0, 0, 0, 0, 0, 0, 0, 0, 0, 0, 0, 6, 12, 29, 1, 10, 2, 0, 0, 0, 1, 1, 3]
[1, 5, 11, 1, 17, 12, 0, 1, 8, 2, 1, 1]
```

demo/main.stet is a longer example, which draws the hours and compares them with the sample.

| To | Write |
|-|-|
| Give totals, a sample or limits | `Grid.series(values)` over time, or `Grid.new(rows)` for a map |
| Say how each total is divided | `:each(24)`, `:lengths([744, 672, 744])` for months, or `:tiles(rows, columns)` |
| Limit the fine cells | `limits: :each(30)`, or `:per_cell(grid)`. A limit of 0 closes a cell |
| Learn from a sample | `Pattern.learn(sample, parts)`. If it has closed cells, pass its limits too |
| See what was learned | `pattern.unevenness()` |
| Do without a sample | Leave the pattern out, or write `Pattern.guess(empty_chance, lopsidedness)` |
| Compare the detail with the sample | `detail.comparison()` |
| Divide a part further | `detail.refine(block, parts, edit rng)`, which may take a finer pattern |

Refining doesn't inherit limits, a rhythm or a pack size, so give it its own. Bad input fails with a
`Problem` that says what's wrong, such as a total that's more than its cells can hold.

A sample should have the same unit and cell size as the detail that you want. The `:lengths` that you
give to learning are the sample's own, and needn't be those of your totals. They repeat if the sample is
longer, so twelve months serve for several years that have no leap day.

## Rhythms and packs

A pattern says how uneven values are, and not where they fall. A rhythm puts the rushes at the right time
of day or week. A pack size hands out each total by the pack, as when bottles ship in sixes. Both work
with limits, over time and on maps.

```stet
import local/bursts { Grid, Rhythm }
import random

fn main() {
  var rng = random.new(7)

  // The weights run from Monday to Sunday. Saturday is busy, and nothing sells on Sunday.
  week = Rhythm.new(Grid.series([2, 2, 2, 2, 3, 6, 0]))

  // Divide two weeks of bottles into days, in sixes. The first day is a Friday, which is column 4.
  days = bursts.split(Grid.series([600, 400]), :each(7), edit rng, rhythm: week, start: 4, pack: 6)
  Console.print("{days.cells.rows[0]}")
}
```

```text
[84, 150, 0, 36, 36, 132, 162, 60, 124, 0, 24, 54, 42, 96]
```

**A rhythm** is a grid of weights from 0 to 10,000, with at least one above 0. It repeats across and down
the fine cells, and runs on from one total into the next. The first cell falls on its column `start`. A
total's open cells average in proportion to their weights, unless a limit is below the total. Cells of
weight 0 get nothing until the others are full, and then share the rest as if there were no rhythm.

To learn the 168 hours of a week from an hourly sample, write `week = Rhythm.learn(sample, 1, 168)`. Then
**learn the pattern with the same rhythm,** as in `Pattern.learn(sample, parts, rhythm: week)`, or the
lunch rush will be counted again as a burst. A pattern doesn't keep its rhythm, so give it to `split` too.

**With a pack size,** a total goes out as whole packs and at most one part pack, if it fits its cells with
a weight above 0 that way. In sixes, 40 with limits of 21 and 23 gives 18 and 22. Totals, limits, samples
and cells all still count single items, and learning takes no pack size.

## Comparing the detail with the sample

`detail.comparison()` looks through windows of each size, from one total down to one cell. For the detail
and for the sample, it gives the fraction of the windows that are empty, their variation (the standard
deviation over the mean) and their peak (the largest over the mean). A window counts by its amount per
open cell, so a shop with 10 orders in every open hour shows no burstiness.

The package hasn't been tried on real measurements. On made-up data, its tests find the following.

- For rain and orders that are split from days to hours, and for maps in tiles of 8 by 8, the fraction of
  empty windows is within 0.04 of the sample's at each scale, and the variation is within 15%.
- Monthly orders are as close if they're steady, or from 186 hours down if they have their weekly rhythm.
  So are packs, if the sample came in the same packs.
- With that rhythm, the shares of nights, the hour from noon and weekends are right to half a point, and
  each hour of the day has the sample's variation, within 15%.
- A sample may mix steady days with rushes whose totals are at least twice or at most half as large. A
  total within 10% of either kind's then has that kind's variation, within 25%.
- Wherever closed cells lie, each open cell of steady orders has the sample's variation, within 20% over
  time and 40% on a map.
- With a steep rhythm, such as 2 orders an hour by night and 500 by day, quiet and busy cells each have
  the sample's variation, within 40%.

## Where it falls short

The figures here are examples from made-up data, and not bounds. So read `comparison()` for your own
data, and remember that its windows start at the first cell.

**Long bursts break up.** Each halving is learned by itself, and a burst doesn't carry on from one total
into the next. So the detail differs most from the sample in windows that don't line up with the splits.
- Storms break up. Wet spells lasted 2.6 hours, against a true 4.8.
- Rain that's split from months has 2 to 6 fewer dry days in 100. Rain that's split from days has 4 to 8
  fewer, if you count days from 9:00.
- From months with no rhythm, weekly sums of orders varied about 3.7 times too much. In the comparison's
  windows of 186 hours, such orders vary about twice too much.

**It knows only what the sample shows.** Each split is drawn from the sample's splits that are like it.
Those have the same scale, about the same amount, about the same size of total, and about the same ratio
between their sides' weights. It uses the nearest 30, or all of them if there are fewer.
- If only one split is alike, it decides. So one total of an unusual length in the sample can decide a
  whole scale. Look for a low count of `splits` in `unevenness()`.
- If none is alike, the answer is a guess. The nearest scale and ratio stand in, then the size of the
  total is ignored, and then the nearest amount stands in.
- Refining steady hours with no pattern is far too level. At 100 orders an hour, under 0.1% of the
  minutes were empty, where real arrivals leave 19%.
- A rhythm that's learned from one cycle takes in its bursts. From one week, Monday noon had a variation
  of 0.05, against a true 0.26, and 19 open hours got a weight of 0.
- A pattern that's learned without your rhythm gives about 1.4 times the variation by the hour, and 2.2
  times at 186 hours.
- Packs that the sample didn't come in can make the detail much burstier than it.

**Averages come before burstiness.** A quiet cell shares its rare clumps with a neighbor that usually holds
less than one of them. Where a cell averages 1 in clumps of 4, beside a steady one that averages 2, it
has about 0.75 times its variation, and the neighbor 1.5 times.

**A limit below the total can shift averages,** unless the total's open cells all share one limit and one
weight.
- A side that can't hold its fair share is filled, and the other side gets the rest. So 100 in four cells
  with limits of 1, 100, 100 and 100 averages about 1, 49, 25 and 25.
- A side that can hold its share, but not in whole packs, may average less. In sixes, 18 with limits of
  11 and 100 always gives 6 and 12.
- A part pack can shift averages too. In sixes, 13 with the rhythm 9, 1 and a limit of 12 gives 12 and 1,
  or 7 and 6. The cells average 8.7 and 4.3, where their weights call for 11.7 and 1.3.

**Packs are broken in two cases.** To rule both out, round your limits down to whole packs.
- The total fits, but not in packs. In sixes, 24 in three cells with a limit of 10 gives 6, 8 and 10.
- A cell of weight 0 would otherwise get something too soon. In sixes, 18 with the weights 0, 1, 1, 0 and
  a limit of 10 gives 8 and 10 to the middle cells.

**A seed's detail may change between versions.** If you need the same detail later, save it.

**Memory grows with the detail,** so put your own limit on a count of cells that comes from outside.
Splitting takes about 16 bytes for each fine cell, or 32 with a rhythm, and `:per_cell` limits are kept at
8 more. It does from half a million to several million cells a second.

## What's proved

The compiler proves these for every call of `split` or `refine` that returns:
- Each total is exactly the sum of its cells, and has as many cells as you asked for. The two sides of
  every split add up to their parent.
- No cell is negative or above its limit, and both sides of every split can hold their shares.
- A side that can't hold its fair share is filled with all the whole packs that its cells can hold. Its
  fair share goes by the weights of its open cells.
- A cell of weight 0 gets something only when all its total's other cells are full, to the last item.
- A total's cells hold whole packs and at most one part pack, if its cells with a weight above 0 have room
  for that, or if each of its limits is whole packs or no less than the total.
- If both sides of a split have open cells, neither has over four times as many as the other.
- Refining takes the part's cells as its totals, and can't change the detail that it starts from.

Where those rules speak of splits, a total's cells of weight 0 are divided by themselves, as if they all
had one weight. It also proves the following.

- **Totals that fit are never refused.** A call fails only if its parts, limits, start, pack size or part
  to refine are invalid, the detail would have over 2^48 rows or cells, or a total is more than its cells
  can hold. If that last is the only fault, it names the first such total. A refused call uses no random
  numbers.
- **Valid grids and rhythms are accepted,** and keep their values. `Rhythm.learn` refuses only a size,
  start or limits that don't suit the sample, or a sample whose open cells hold nothing. Otherwise it gives
  a valid rhythm of the size that you asked for.
- **One kind of split is fair:** that of single items, where a side can't hold the whole amount. Given fair
  random numbers, each side averages exactly its fair share, or the nearest share that fits. If the open
  cells have one limit and one weight, the fair shares always fit.
- **Learning counts the sample's splits correctly,** so `splits` and `empty_fraction` in `unevenness()` are
  right. It never sets cells of two totals against each other, and refuses a sample as having nothing to
  learn only if it has no split to count.
- **A learned pattern finds enough like splits.** At each of its scales, if any split is like the new one,
  it finds at least 30, or as many as there are, and never more than there are. Only that count is proved,
  given the sizes and ratios that learning noted for each split.
- **The comparison measures the right windows,** at every halving from one total down to one cell. If every
  open cell holds the same amount above 0, the variation is exactly 0 and the peak exactly 1 at every
  scale. No window is then empty, though a scale with no window shows as empty.
- **No call panics,** unless memory runs out. Splitting, refining, learning and comparing always end. The
  first three use no clock, and no source of chance but your generator.

## What's only tested

- How close the detail comes to the sample is only tested, and so is how uneven each split is.
- All other averages are only tested, including those of your cells, with or without limits and packs.
- These are compared with slow, plain versions: the lopsidedness and `cells` of a learned scale, which
  scale and splits a new split is drawn from, a learned rhythm's weights, the comparison's formulas, and
  its choice of the median length.
- Tests check that the same random numbers give the same detail, and that correcting one total leaves the
  others' cells alone.
- They check that no limits give what the largest limit gives, equal weights what no rhythm gives, and a
  pack size of 1 what none gives. They also check how cells of weight 0 share what's left.
- They check that a total that doesn't fit in packs still gets as many whole packs as can be.
- They check that splitting and refining never copy the sample, what was learned from it, or the rhythm.
- They check which `Problem` is given for a bad grid, parts, limits or rhythm.

Some figures in "Where it falls short" were measured once, and no test holds them. They are those for wet
spells, weekly sums, refined minutes, a rhythm from one week, and memory and speed.

## Working on it

Run `stet prove --thorough` and `stet test --thorough --scripts` before you commit. NOTES.md has the rules
that must always hold and the finer points, and AGENTS.md says where everything is.
