# Notes

## Open questions
- **What if a total is more than its cells' limits can hold?** It can't be both kept and limited, so
  the whole call is refused, and the failure names the first such total.
- **What does "random numbers" mean?** The caller passes a `random.Rng`. The package has no other
  source of chance.
- **How uneven is the detail when there's no sample?** The spec doesn't say. The default has a
  lopsidedness of 0.25, and leaves a side empty with a chance of 1 / amount. That's a judgment, and
  suits orders better than rain.

## Rules that must always hold
1. My detail adds up to exactly the totals that I gave, and so do the two sides of every split.
2. No cell is negative, and none is above its limit.
3. A split is chosen only if both sides can hold their shares, and totals that fit are never refused.
4. Refining one part further never changes a coarser value.
5. The detail is about as bursty as my sample, and favors no position within a total.
6. The same inputs and random numbers give me the same detail.

## Other rules
- A block is halved across its longer side, or into left and right if it's square. Of an odd length,
  the second half is the larger.
- A side's fair share follows its count of open cells, and not the size of their limits.
- A split that doesn't fit is drawn again up to 16 times, never with an empty side. After that, the
  nearest one that fits is used. So tight limits make the detail less bursty than the sample.
- A split is drawn from the sample's 30 splits of the nearest amounts at that scale, or from all those
  of the same amount if they're more. A scale that the sample lacks uses the nearest one that it has.
- Learning ignores splits of an amount of 1, and splits with a closed side. A sample that has no others
  is refused.
- If the totals differ in length, learning and the comparison use the median length.
- The comparison's windows lie side by side from the first cell, and leave out any that would cross an
  edge. It measures closed cells like any others.
- Refining with no pattern uses the finest learned scale for every split, and has no sample to compare
  with. It doesn't inherit limits, and a total that it refuses is named by its position in the part.
- With `:each` or `:lengths`, each row of a grid is a series of its own.
