# bursts

Splits coarse totals, such as daily rainfall or monthly orders, into realistically uneven detail, and
keeps every total exactly.
