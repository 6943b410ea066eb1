// Splits coarse totals into realistically uneven detail, and keeps every total exactly.

pub module
