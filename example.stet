// One of the sample's splits, and the measures by which it's like a new one.
//
// Two splits are alike if they have one tilt, and about the same amount and the same due.
//
// The tilt says how far apart the sides' weights are. It tells a night hour beside a day hour,
// where one side is often empty, from two middling hours that hold as much.
//
// The due, which is the block's fair share of the whole total, tells two usual hours of a busy day
// from a rush that's all there was on a quiet one.

part proofs/example

import ./outcome { Outcome }
import ./terms { Weight }

// No amount or due is this many steps from 1, so none is ever clamped. The furthest is the sum of
// 2^48 cells that each hold the largest Int, at 1,332 steps.
internal const most_steps = 2000

// A size, on a scale that has 12 steps to a doubling.
internal type Step = Int where -most_steps <= it <= most_steps

internal fn step_of(size: F64) -> Step {
  (12.0 * size.log2()).round().to_int_clamped(-most_steps, most_steps)
}

// Sizes are about the same if they're within this many steps, which is one and a half times.
internal const reach = 7

// The number of doublings from one side's weight to the other's, to the nearest.
internal type Tilt = Int where 0 <= it <= 64

internal fn tilt_of(first: Weight, second: Weight) -> Tilt {
  (F64(max(first, second)) / F64(min(first, second))).log2().round().to_int_clamped(0, 64)
}

// The tilt isn't here, since each tilt has a Catalog of its own.
internal data Example { due: Step, amount: Step, outcome: Outcome }
