# Reviews

## 2027-01-08, at bfdb45d

I called the package from a program of my own, and measured its cells separately. It has three bugs,
of which the first matters most. None loses an item, passes a limit or panics.

### Bugs

**1. With a rhythm, a quiet hour sometimes gets a busy hour's whole load, and busy hours come out empty.**
- **Input:** From `random.new(1)`, make 365 days of hours with `arrivals` in tests/samples.tests, at a
  rate of 100 from 7:00 to 22:00 and 2 otherwise. Learn a rhythm of 1 by 24, and a pattern with that
  rhythm and `:each(24)`. Split 365 totals of 1,518 with both, and the same generator. There are no limits
  or packs.
- **Right answer:** Hours much like the sample's. Rule 5 says so, and none of its exceptions applies.
  README.md warns only of an hour that varies "up to 40% more", and of spikes of about 20 against under 10.
- **What it did:**

  | | Sample | Detail |
  |-|-|-|
  | Largest night hour | 8 | 211 |
  | Night hours over 20 | 0 | 14 |
  | Variation of the night hours | 0.71 | 2.28 |
  | Smallest and largest day hour | 65 and 136 | 0 and 237 |
  | Empty day hours | 0 | 7 |

  `comparison()` hardly shows it: the variation by the hour is 0.77 beside 0.76. Seeds 2 and 3 are alike.
  At a day rate of 500, with totals of 7,518, a night hour gets 660. From a sample of 14 days, 44 day hours
  are empty, and the day hours vary twice as much as the sample's. On a map with weights from 1 to 10,000,
  a cell that never had over 8 got 276.
- **A smaller input:** Learn from 1, 100, 100, 100, 3, 100, 100, 100, repeated 50 times, with `:each(4)`
  and the rhythm 1, 50, 50, 50. Split 1,000 totals of 302. The first cell gets up to 52, and the second as
  little as 50.

**2. A second pack is broken when no rule calls for it.**
- **Input:** Split 40 into two cells with limits of 21 and 23, and `pack: 6`.
- **Right answer:** 18 and 22. Rule 18 allows one part pack, and breaks others only to keep rule 3, 9 or
  16. This answer keeps them all, since both cells can hold their fair share of 20. README.md too says
  that 40 is six whole packs and a part pack of 4, which one cell gets.
- **What it did:** It always gives 21 and 19, in either order, so both cells have a part pack. Likewise 58
  with limits of 20, 23 and 21 gives 18, 19, 21 or 20, 18, 20, where 18, 22, 18 fits. The last line of
  NOTES.md describes such lots, so that line and rule 18 disagree.

**3. A part pack keeps a side from its fair share, though the side can hold that in whole packs.**
- **Input:** Split 20,000 totals of 13 into two cells each, with the rhythm 9, 1, `limits: :each(12)` and
  `pack: 6`.
- **Right answer:** Averages of 11.7 and 1.3, as with no pack size. README.md says that each split shares
  by the weights on average. It excepts a side that can't hold its share in whole packs, but two packs
  hold 11.7.
- **What it did:** The averages are 8.7 and 4.3, since two totals in three give 7 and 6.

### Known gaps, for the owner to decide

- **A sample in packs teaches busy hours to be empty, even if it isn't sparse.** README.md warns of this
  at about one pack an hour. With 10 to 30 packs of 6 in each day hour, 0.1 at night and a daily rhythm, 377
  of 15,000 day hours came out empty. The sample had none, and counting in packs by hand gives 6.
- **With a rhythm, a limit that isn't whole packs can break many.** With rushes of about 180 an hour in
  sixes, a limit of 100 left a part pack in 35% of the hours that got anything. A limit of 200 left one in
  5%. Limits of 96 and 198 left none. Nothing warns the caller.
- **Packs that the sample didn't come in change the detail a lot.** Steady orders of 3 an hour, split in
  sixes, left 48% of the hours empty, against the sample's 5%.
- **Months that are split with no rhythm get days and weeks wrong.** Weekly sums of orders varied 3.8
  times as much as the sample's, which is more than any example in README.md. The comparison has no such
  window. Rain had 45 dry days in 100, against 50.
- **One low limit doubles its neighbor.** 100 with limits of 1, 100, 100 and 100 averages 1, 49, 25 and 25,
  as README.md says.

### What held

- Totals, limits, cells of weight 0 and whole packs, in 20,000 drawn calls on maps, with totals, limits and
  packs up to the largest Int. The comparison's figures were all finite.
- Averages, on 150 drawn mixes of totals and packs, with either a shared limit or weights that differ.
- Burstiness with no rhythm: rain at each position, a machine that's either off or at its limit, and
  shops with closed hours and 3 to 1,000 orders an hour.
- Time: 4 million cells in one total, tall tiles, mostly closed maps, 200,000 uneven lengths, and refining
  100,000 cells one at a time. None took over 3 seconds.

## 2027-01-08, second review, at 0851ebd

I looked where the first review didn't: samples that mix two kinds of day, totals that differ a little
from the sample's, nearly level rhythms, refining and memory. The code is unchanged, so bugs 1 to 3 are
still open. There are two more, and bug 4 matters at least as much as bug 1. Neither loses an item, passes
a limit or panics.

### Bugs

**4. If the sample has a few quiet days, a slightly smaller busy day gets their gaps.**
- **Input:** Make 364 days of hours with independent arrivals, at 100 an hour from Monday to Saturday and
  0.2 on Sundays. Learn a pattern with `:each(24)`. Split 365 totals of 2,200, which is 8% under a usual
  busy day. There are no limits, packs or rhythm.
- **Right answer:** Steady hours of about 92, by rule 5, none of whose exceptions applies. The same sample
  gives that if its Sundays are cut out. README.md says that splits are learned "for each scale and size
  of amount", and a day of 2,200 is nothing like a day of 5.
- **What it did:**

  | | Sample's busy days | Detail | Detail, learned without Sundays |
  |-|-|-|-|
  | Empty hours | 0 | 667 of 8,760 | 0 |
  | Smallest and largest hour | 68 and 139 | 0 and 248 | 56 and 147 |
  | Variation | 0.10 | 0.42 | 0.11 |

  `comparison()` hides it, since the sample's figures include its Sundays: the variation by the hour is
  0.42 beside 0.42. Two other samples were alike. Learning and splitting with a weekly rhythm doesn't
  help, and six quiet days in the year are enough to leave 4% of the hours empty. From a sample of four
  weeks, even usual totals of 2,400 got 112 empty hours.
- **A smaller input:** Learn with `:each(2)` from 2, 0 repeated 50 times, and then 100, 100 repeated 300
  times. Split 1,000 totals from `random.new(1)`. Totals of 200 always give 100 and 100. Of totals of 199,
  476 put everything in one cell.

**5. With a rhythm, however level, one odd value in the sample can decide every small split.**
- **Input:** Learn with `:each(2)` and the rhythm 10,000, 9,999 from 1, 1 repeated 500 times, and then
  3, 0. Split 1,000 totals of 2 with the same rhythm.
- **Right answer:** 1 and 1 nearly every time, by rule 5. Each of the sample's 500 totals of 2 went that
  way. So do all 1,000 with no rhythm, or without the sample's last two cells.
- **What it did:** All 1,000 gave 2, 0 or 0, 2, while `unevenness()` reported an empty fraction of 0.002.
  NOTES.md says that some splits are set aside with a rhythm, but rule 5 has no exception for that.
- **On likelier data:** Take 1,000 days of made-up rain, cap each hour at 1, and give one dry hour a 3.
  With a learned daily rhythm, a third of the detail's wet hours got 2 or more, and a quarter of the wet
  hours were lost. That happened in two samples of three. With no rhythm, under 3% got 2 or more.

### Known gaps, for the owner to decide

- **One longer total in the sample can decide a whole scale.** Rule 20 allows it. I learned from 363
  days of rain with 16 hours each, and one of 17 whose rain all fell in the morning. Every day of 17 hours
  then had a dry half, against 22% to 34% when the sample was cut into sixteens. Only `splits` in
  `unevenness()` shows it.
- **Refining steady data with no pattern is far too level.** Hours of 100 independent orders, refined to
  minutes, left 0.1% of the minutes empty and none over 4. Such orders leave 19% empty. README.md gives
  no warning, and the comparison has no sample there.
- **Every third hour differs a little from the others,** though rule 5 favors no position. With 3 orders
  an hour, the first of each three was empty 3.5% of the time, and the other two 6%. The sample had 5%.

### What held

- Averages after refining, in 229 drawn mixes of closed cells, tiles, packs, limits, weights and extreme
  patterns, with 20,000 totals each.
- README.md's 20% and 40% for closed cells, on about 350 drawn layouts, learned with and without them.
  A cross of five cells is near the edge: 38% in 20,000 tiles, though one run of 3,000 gave 49%.
- Burstiness of a machine that's nearly always at its limit, and of rain with a learned daily rhythm.
- Correcting one total, and giving limits that no total passes, changed no other cell, in 100 drawn calls
  with rhythms, starts and packs.
- Memory on 10 million cells, in a series and on a map: about 17 bytes a cell, or 33 with a rhythm.
  Learning from as many took 2 seconds and 670 MB.
- README.md's three examples build and run from another project.
