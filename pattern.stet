// How uneven splits are.
//
// A side's fair share is in proportion to the weight of its open cells. A split's lopsidedness is
// the fraction of its fair share that the losing side gives up, so 0 is a fair split and 1 leaves
// that side empty.

import ./dues { Dues }
import ./example { Step, step_of, tilt_of }
import ./grid { Grid }
import ./guess { Guess }
import ./layout { Parts }
import ./limits { Limits }
import ./neighbors { Neighbors }
import ./pack { Pack }
import ./problem { Problem }
import ./rhythm { Rhythm, Weights }
import ./sample { Sample }
import ./scale { Scale, level_of }
import ./share { Side }
import ./survey { are_scales_of, find_enough, observe_totals, survey }
import ./terms { Terms }

// The sample is kept for comparisons. Copying a pattern copies neither it nor the scales.
pub type Pattern {
  source: Source,
  internal readonly sample: Frozen<Sample>? = none,
  is_below_one_cell: Bool = false,
}

type Source = guessed(Guess) | learned(Frozen<Scales>)
type Scales = List<Scale> where not it.is_empty()

// Learns from a sample whose cells are the size of the fine cells that you want, and in the same
// unit. `parts` cuts it into its own totals, from the first cell of each row. Lengths that run out
// start again from the first, and the last total is cut short where the sample ends. Cells whose
// limit is 0 are left out, so that closed hours aren't taken for bursts. The other limits make no
// difference.
//
// If you'll split with a rhythm, give it here too, so that its rushes aren't taken for bursts
// either. The sample's first cell falls on its column `start`. The pattern doesn't keep it.
pub fn Pattern.learn(
  sample: Grid,
  parts: Parts,
  limits: Limits = :unlimited,
  rhythm: read Rhythm? = none,
  start: Int = 0,
) -> Pattern fails Problem uses nothing {
  claim if parts.all_have_cells()
      and limits.for_cells(sample.height(), sample.width) returns cell_limits
      and Weights.new(rhythm, start) returns weights {
    open = Terms.new(cell_limits, weights).limits

    // It's refused only if the sample has no scales at all.
    if succeeds {
      result.source is :learned(found)
        and are_scales_of(found.value, sample, open, parts)
        and result.sample is some(kept)
        and kept.value.is_of(sample, limits)
    } else {
      fails :nothing_to_learn and are_scales_of([], sample, open, parts)
    }
  } else {
    fails
  }

  // At each scale, a new split is drawn from at least 30 of the sample's that are like it, or from
  // all of those if there are fewer.
  claim if succeeds
      and parts.all_have_cells()
      and limits.for_cells(sample.height(), sample.width) returns cell_limits
      and Weights.new(rhythm, start) returns weights
      and observe_totals(sample, Terms.new(cell_limits, weights), parts) returns noted {
    result.source is :learned(found) and find_enough(found.value, noted)
  }

  claim terminates

  if not parts.all_have_cells() { fail :no_parts }
  scales = survey(
    sample,
    Terms.new(limits.for_cells(sample.height(), sample.width), Weights.new(rhythm, start)),
    parts,
  )
  if scales.is_empty() { fail :nothing_to_learn }
  Pattern {
    source: :learned(Frozen.of(Scales(scales))),
    sample: Frozen.of(Sample.new(sample, limits)),
  }
}

// A pattern for when there's no sample. It's the same at every scale: a split leaves one side empty
// with `empty_chance`, and the other splits have this lopsidedness on average. A few items or packs
// often land on one side by luck, so the chance is never taken to be less than 1 / their number.
pub fn Pattern.guess(empty_chance: F64, lopsidedness: F64) -> Pattern fails Problem {
  if not (0.0 <= empty_chance <= 1.0 and 0.0 <= lopsidedness <= 1.0) { fail :not_a_fraction }
  Pattern { source: :guessed(Guess { empty_chance, lopsidedness }) }
}

// The guess that's used if the caller gives no pattern. It's uneven, but has few gaps.
pub fn Pattern.mild() -> Pattern {
  Pattern { source: :guessed(Guess { empty_chance: 0.0, lopsidedness: 0.25 }) }
}

// The pattern to use inside one of the sample's cells, where the finest scale is the best guide.
internal fn Pattern.below_one_cell(self) -> Pattern {
  claim never allocates

  Pattern { source: @source, is_below_one_cell: true }
}

// What a sample showed about its splits of 2 or more at one scale.
pub data Unevenness {
  // The open cells in the largest block that was split at this scale.
  cells: Int,
  splits: Int,
  // The fraction of the splits that left one side empty.
  empty_fraction: F64,
  // The mean lopsidedness of the other splits, if there were any.
  lopsidedness: F64?,
}

// Sums up what was learned, finest scale first. The list is empty for a guess.
pub fn Pattern.unevenness(self) -> List<Unevenness> {
  claim if @source is :learned(learned) {
    result.size == learned.value.size and every at, scale in learned.value {
      result[at].splits == scale.splits
        and identical(
          result[at].empty_fraction,
          F64(scale.splits - scale.shared) / F64(scale.splits),
        )
    }
  }

  :learned(scales) = @source else return []
  scales.value.map(scale => Unevenness {
    cells: scale.cells,
    splits: scale.splits,
    empty_fraction: F64(scale.splits - scale.shared) / F64(scale.splits),
    lopsidedness: if scale.shared == 0 { none } else { scale.lopsidedness / F64(scale.shared) },
  })
}

// What a pattern expects of one split.
internal type Odds = guessed(Guess) | seen(Neighbors)

// What the splits of one total are drawn from.
internal data Guide { pattern: read Pattern, dues: Dues }

// The odds for sharing this many packs between two sides. A sample counts items, so its splits are
// looked up by the items that the packs would hold if all were whole. A scale that it lacks is
// taken to be like the nearest one that it has.
internal fn Guide.odds(self, first: Side, second: Side, packs: Int, pack: Pack) -> Odds {
  require first.open_cells >= 1 and second.open_cells >= 1
  claim never allocates

  match @pattern.source {
    :guessed(guess) => :guessed(guess.for_amount(packs))
    :learned(scales) => {
      (level, due): (Int, Step?) = if @pattern.is_below_one_cell {
        (0, none)
      } else {
        (
          level_of(first.open_cells + second.open_cells),
          step_of(@dues.to(first.weight) + @dues.to(second.weight)),
        )
      }

      nearest = scales.value.min_by(scale => (scale.level - level).abs()) else never
      :seen(
        nearest.near(tilt_of(first.weight, second.weight), due, step_of(F64(packs) * F64(pack)))
      )
    }
  }
}
