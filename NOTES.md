# Notes

## Open questions
- **What if a total is more than its cells' limits can hold?** It can't be both kept and limited, so
  the whole call is refused, and the failure names the first such total.
- **What does "random numbers" mean?** The caller passes a `random.Rng`. The package has no other
  source of chance.

## Rules that must always hold
1. My detail adds up to exactly the totals that I gave, and so do the two sides of every split.
2. No cell is negative, and none is above its limit.
3. A split is chosen only if both sides can hold their shares, so totals that fit are never refused.
4. Refining one part further never changes a coarser value.
5. The detail is about as bursty as my sample, and favors no position within a total.
6. The same inputs and random numbers give me the same detail.
