# Notes

## Rules that must always hold
1. My detail adds up to exactly the totals that I gave, and so do the two sides of every split.
2. No cell is negative, and none is above its limit.
3. A split is chosen only if both sides can hold their shares, and totals that fit are never refused.
4. Refining one part further never changes a coarser value.
5. The detail is about as bursty as my sample, except in windows that don't line up with the splits, and
   with packs that my sample didn't come in. That's so of:
   - each total, beside my sample's totals of about its size, whatever other totals the sample has
   - each open cell, wherever the closed ones lie
   - a rhythm's quiet cells and its busy cells, each by themselves, as far as rule 7 allows.
6. The same inputs and random numbers give me the same detail.
7. A total's open cells average in proportion to their weights, unless those are all 0 or one's limit is
   below the total. If they all have one weight, no position is favored, except in its average where
   their limits differ. So if they share a limit, however low, they get the same amount on average.
8. Leaving an option out gives exactly what its neutral value gives, in every call that takes it. Those
   values are the largest possible limit on every cell, a rhythm whose weights are all equal, and a pack
   size of 1.
9. A side that can't hold its fair share is filled. That share is in proportion to the sum of its open
   cells' weights, or to their count if there's no rhythm. A side is filled once its cells hold all the
   whole packs that they can.
10. No input makes a call panic, unless memory runs out.
11. Splitting and refining take no more memory for a longer sample.
12. Learning never sets cells of two different totals against each other.
13. Detail that's level over its open cells, and not empty, shows no burstiness at any scale, wherever
    its closed cells lie. There's one exception: a scale that leaves it no window shows the figures of
    an empty detail, which are 1, 0 and 1.
14. A cell of weight 0 gets something only when all its total's cells with a weight above 0 are full, to
    the last item.
15. With a pack size, my cells get packs rather than single items. If a total fits its cells with a weight
    above 0 as whole packs and at most one part pack, it goes out that way. Packs are broken only to keep
    rule 3 or 14, which count items.
16. A split is drawn from at least 30 of my sample's splits that are like it, or from all of those if
    there are fewer. It's drawn from others only if none is like it.

## Other rules

### Calls
- A bad pack size, which is one under 1, is refused before a bad start, and that before a lack of room.
- A start has to be one of the rhythm's columns. One that's given with no rhythm is ignored.
- With `:each` or `:lengths`, each row of a grid is a series of its own.
- A rhythm is laid from the sample's first cell in learning, and from the part's first new cell in refining.
- Refining with no pattern uses the finest learned scale for every split, ignores the size of the total,
  and has no sample to compare with. A total that it refuses is named by its position in the part.

### Cuts and splits
- A block is halved across its longer side, or into left and right if it's square. Of an odd length,
  the second half is the larger.
- If both halves have open cells, and one has over twice as many, the block is cut between the rows or
  columns that divide them most evenly. A tie goes to the first such cut, with columns before rows.
  Learning cuts the sample in the same way.
- A rhythm's weights don't move a cut, except that cells of weight 0 count as closed. A closed cell stays
  closed, whatever its weight.
- Each side of a split gets its fair share on average, unless limits or packs are in the way.
- With no sample, the lopsidedness is 0.25, and a side is left empty with a chance of 1 / amount, where
  the amount is counted in packs.
- An outcome that doesn't fit is drawn again up to 16 times, never with a newly empty side. After
  that, the nearest one that fits is used.
- If limits let a side be empty but not take everything, a split that would leave a side empty either
  empties that one or fills it.
- A side whose fair share is less than 1 pack is left empty as often as its average needs, even if the
  sample has no empty sides.

### Learning, and drawing from what was learned
- Learning cuts each row at its lengths in order, and cuts the last total short where the sample ends.
  It refuses an empty list of lengths, and any length under 1, even one that it wouldn't use.
- Learning ignores splits of an amount of 1, splits with a closed side, and cells of weight 0. A sample
  that has no other splits is refused.
- Sizes are compared in steps, of which 12 make a doubling. Two splits of one scale are alike if their
  sides' weights are as many doublings apart, to the nearest, their amounts are within 7 steps, and so are
  their blocks' fair shares of their totals. A split is drawn from all those within the fewest steps that
  take in 30.
- Where the size of the total is ignored, the ratio of weights is the one that comes nearest in ratio and
  amount together.
- If the sample has two scales, ratios of weights or amounts that are as near to a split's, the smaller is
  used.
- A new split ends as one of the sample's did, or as one where the other side lost, with the chances that
  keep it fair. If the sample has too few of those, it ends about as many items the other way. A gap may
  then fall on either side if neither has over one and a half times the other's weight, or up to three
  times as far as gaps are usual there.
- A learned rhythm gives each place the mean of the sample's open cells that fall on it, or the mean of
  the other places' means if there are none. Its size has to be from 1 to the sample's, each way.
- The largest of those means gets a weight of 10,000, and any above 0 gets at least 1. The rest are rounded
  to the nearest, and up from halfway. That's done in floating point, so it may go either way for a place
  with no open cell, or sums in the billions.

### Packs
- A part pack is handed out as one more pack, so it falls where the bursts do. The sample's splits are
  looked up by the items that a split's packs would hold if all were whole.
- A side that can hold its fair share, but not in whole packs, gets the whole packs that it can hold,
  if the other has room for the rest in packs.
- A side that's filled gets a part pack too only if the other side has no room for it.
- If two sides have no room for their amount in packs, each gets all the whole packs that it can hold. The
  rest goes to one cell if any has room for it. Otherwise it goes out in smaller lots, each the mean room
  left in an open cell of the tighter side, or singly if those wouldn't fit.

### The comparison
- If the totals differ in length, it starts from the median length, or the longer of the middle two.
- Its windows lie side by side, and it leaves out any that would cross an edge or have no open cell. If
  that leaves the sample no window at a scale, the sample has no figures there.
- The detail's closed cells are those of the call that made it. The sample's are those that it was learned
  with, and what it holds in them is ignored.
- It ignores weights, so it counts a cell of weight 0 as open.
