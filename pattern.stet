// How uneven splits are.
//
// A side's fair share is in proportion to the weight of its open cells. A split's lopsidedness is
// the fraction of its fair share that the losing side gives up, so 0 is a fair split and 1 leaves
// that side empty.

import random
import ./grid { Grid }
import ./layout { Parts }
import ./limits { Limits }
import ./pack { Pack }
import ./problem { Problem }
import ./rhythm { Rhythm, Weights }
import ./sample { Sample }
import ./survey { Scale, are_scales_of, level_of, survey }
import ./terms { Terms }

// The sample is kept for comparisons. Copying a pattern copies neither it nor the scales.
pub type Pattern {
  source: Source,
  internal readonly sample: Frozen<Sample>? = none,
  is_below_one_cell: Bool = false,
}

type Source = guessed(Guess) | learned(Frozen<Scales>)
type Scales = List<Scale> where not it.is_empty()
data Guess { empty_chance: F64, lopsidedness: F64 }

// Learns from a sample whose cells are the size of the fine cells that you want, and in the same
// unit. `parts` cuts it into its own totals, from the first cell of each row. Lengths that run out
// start again from the first, and the last total is cut short where the sample ends. Cells whose
// limit is 0 are left out, so that closed hours aren't taken for bursts. The other limits make no
// difference.
//
// If you'll split with a rhythm, give it here too, so that its rushes aren't taken for bursts
// either. The sample's first cell falls on its column `start`. The pattern doesn't keep it.
pub fn Pattern.learn(
  sample: Grid,
  parts: Parts,
  limits: Limits = :unlimited,
  rhythm: read Rhythm? = none,
  start: Int = 0,
) -> Pattern fails Problem uses nothing {
  claim if parts.all_have_cells()
      and limits.for_cells(sample.height(), sample.width) returns cell_limits
      and Weights.new(rhythm, start) returns weights {
    open = Terms.new(cell_limits, weights).limits

    // It's refused only if the sample has no scales at all.
    if succeeds {
      result.source is :learned(found)
        and are_scales_of(found.value, sample, open, parts)
        and result.sample is some(kept)
        and kept.value.is_of(sample, limits)
    } else {
      fails :nothing_to_learn and are_scales_of([], sample, open, parts)
    }
  } else {
    fails
  }

  // With no rhythm, a split is drawn from at least 30 of its scale's splits, or else from all.
  claim if succeeds and rhythm is none {
    result.source is :learned(found) and every scale in found.value {
      every amount: F64 {
        min(30, scale.all().splits) <= scale.near(amount).splits <= scale.all().splits
      }
    }
  }

  claim terminates

  if not parts.all_have_cells() { fail :no_parts }
  scales = survey(
    sample,
    Terms.new(limits.for_cells(sample.height(), sample.width), Weights.new(rhythm, start)),
    parts,
  )
  if scales.is_empty() { fail :nothing_to_learn }
  Pattern {
    source: :learned(Frozen.of(Scales(scales))),
    sample: Frozen.of(Sample.new(sample, limits)),
  }
}

// A pattern for when there's no sample. It's the same at every scale: a split leaves one side empty
// with `empty_chance`, and the other splits have this lopsidedness on average. A few items or packs
// often land on one side by luck, so the chance is never taken to be less than 1 / their number.
pub fn Pattern.guess(empty_chance: F64, lopsidedness: F64) -> Pattern fails Problem {
  if not (0.0 <= empty_chance <= 1.0 and 0.0 <= lopsidedness <= 1.0) { fail :not_a_fraction }
  Pattern { source: :guessed(Guess { empty_chance, lopsidedness }) }
}

// The guess that's used if the caller gives no pattern. It's uneven, but has few gaps.
pub fn Pattern.mild() -> Pattern {
  Pattern { source: :guessed(Guess { empty_chance: 0.0, lopsidedness: 0.25 }) }
}

// The pattern to use inside one of the sample's cells, where the finest scale is the best guide.
internal fn Pattern.below_one_cell(self) -> Pattern {
  claim never allocates

  Pattern { source: @source, is_below_one_cell: true }
}

// What a sample showed about its splits of 2 or more at one scale.
pub data Unevenness {
  // The open cells in the largest block that was split at this scale.
  cells: Int,
  splits: Int,
  // The fraction of the splits that left one side empty.
  empty_fraction: F64,
  // The mean lopsidedness of the other splits, if there were any.
  lopsidedness: F64?,
}

// Sums up what was learned, finest scale first. The list is empty for a guess.
pub fn Pattern.unevenness(self) -> List<Unevenness> {
  claim if @source is :learned(learned) {
    result.size == learned.value.size and every at, scale in learned.value {
      all = scale.all()
      result[at].splits == all.splits
        and identical(
          result[at].empty_fraction,
          F64(all.splits - all.shared.size) / F64(all.splits),
        )
    }
  }

  :learned(scales) = @source else return []
  scales.value.map(scale => {
    seen = scale.all()
    Unevenness {
      cells: scale.cells,
      splits: seen.splits,
      empty_fraction: seen.empty_fraction(),
      lopsidedness: if seen.shared.is_empty() {
        none
      } else {
        seen.shared.sum() / F64(seen.shared.size)
      },
    }
  })
}

// What a pattern expects of one split.
internal type Odds { internal readonly empty_chance: F64, lopsidedness: Lopsidedness }

type Lopsidedness = averaging(F64) | one_of([F64])

// A scale that the sample lacks is taken to be like the nearest one that it has. The amount counts
// packs, and a sample counts items.
internal fn Pattern.odds(self, open_cells: Int, amount: Int, pack: Pack = 1) -> Odds {
  require open_cells >= 1
  claim never allocates

  match @source {
    :guessed(guess) => Odds {
      empty_chance: max(guess.empty_chance, 1.0 / F64(amount)),
      lopsidedness: :averaging(guess.lopsidedness),
    }
    :learned(scales) => {
      level = if @is_below_one_cell { 0 } else { level_of(open_cells) }
      nearest = scales.value.min_by(scale => (scale.level - level).abs()) else never
      seen = nearest.near(F64(amount) * F64(pack))
      Odds { empty_chance: seen.empty_fraction(), lopsidedness: :one_of(seen.shared) }
    }
  }
}

// Draws the lopsidedness of a split that leaves neither side empty.
internal fn Odds.draw_lopsidedness(self, edit rng: random.Rng) -> F64 {
  match @lopsidedness {
    // This is the distribution Beta(1, b) that has the wanted mean.
    :averaging(mean) => 1.0 - rng.float().pow(mean / (1.0 - mean))
    // If the sample always left a side empty and the limits forbid it, come as close as they allow.
    :one_of(seen) => rng.choice(seen) else 1.0
  }
}
