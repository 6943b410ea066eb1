// A block's due is its fair share of the whole total that it's part of, in items. Unlike its
// amount, that doesn't depend on how the splits above it fell. Learning notes the due of each
// split, and splitting looks for splits that had about the same.

import ./block { Block }
import ./terms { Terms, Weight }

// The dues within one total.
internal type Dues { per_weight: F64 }

internal fn Dues.new(total: F64, weight: Weight) -> Dues {
  Dues { per_weight: total / F64(weight) }
}

// For a total that's shared by this block's open cells.
internal fn Dues.within(block: Block, total: F64, terms: Terms) -> Dues {
  proved require block.is_within(terms.limits.height(), terms.limits.width)

  Dues.new(total, terms.weight(block, block.count_above_zero(terms.limits.rows)))
}

// What's due to cells of this weight.
internal fn Dues.to(self, weight: Weight) -> F64 { @per_weight * F64(weight) }
