// Splits coarse totals into realistically uneven detail, and keeps every total exactly.

pub module

must not panic

import random
import ./block
import ./burstiness
import ./detail
import ./grid
import ./layout
import ./limits as cell_limits
import ./pack { pack_of }
import ./pattern as patterns
import ./problem
import ./proofs/rules/request { can_split, has_start, is_first_misfit, is_well_formed }
import ./rhythm as rhythms { Weights }

pub type Block = block.Block
pub type Burstiness = burstiness.Burstiness
pub type Comparison = burstiness.Comparison
pub type Detail = detail.Detail
pub type Grid = grid.Grid
pub type Limits = cell_limits.Limits
pub type Parts = layout.Parts
pub type Pattern = patterns.Pattern
pub type Position = problem.Position
pub type Problem = problem.Problem
pub type Rhythm = rhythms.Rhythm
pub type Unevenness = patterns.Unevenness

// Divides each total among its fine cells. It takes one number from `rng` for each total, or none
// if it fails. With a rhythm, the first cell falls on its column `start`.
//
// Each total is handed out in packs of `pack` items, with a part pack for any that are left over.
// Totals, limits and cells all count items, and packs are broken only if the total can't go out so.
pub fn split(
  totals: Grid,
  parts: Parts,
  edit rng: random.Rng,
  pattern: Pattern = Pattern.mild(),
  limits: Limits = :unlimited,
  rhythm: read Rhythm? = none,
  start: Int = 0,
  pack: Int = 1,
) -> Detail fails Problem uses nothing {
  claim if succeeds { result.is_split_of(totals, parts, limits) }
  claim if succeeds {
    pack >= 1 and result.fills_short_sides(limits, Weights.new(rhythm, start), pack)
  }

  claim if succeeds {
    result.spares_zero_weights(limits, Weights.new(rhythm, start))
  }

  claim if succeeds {
    pack >= 1 and result.keeps_packs_whole(limits, Weights.new(rhythm, start), pack)
  }

  claim if succeeds { identical(result.pattern, pattern) }
  claim succeeds == (pack >= 1 and has_start(rhythm, start) and can_split(totals, parts, limits))
  claim if pack < 1 { fails :pack_too_small(_) }
  claim if fails
      and pack >= 1
      and has_start(rhythm, start)
      and is_well_formed(totals, parts, limits) {
    fails :no_room(_)
  }

  claim if fails :no_room(at) { is_first_misfit(at, totals, parts, limits) }
  claim if fails { identical(rng, old rng) }
  claim terminates

  Detail.new(totals, parts, edit rng, pattern, limits, pack_of(pack), Weights.new(rhythm, start))
}
