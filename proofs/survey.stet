// What learning has to find in a sample.

part of survey

// Whether there's a scale for just the levels at which the sample has a split, finest first, and
// each has the right counts.
internal spec fn are_scales_of(scales: [Scale], sample: Grid, limits: Grid, parts: Parts) -> Bool {
  (every scale in scales { has_right_counts(scale, sample, limits, parts) })
    and (every j, scale in scales {
      every i in 0..j { scales[i].level < scale.level }
    })
    and every level in 1..64 {
      splits_from_row(sample, limits, Kind { level, only_shared: false }, parts, 0) == 0
        or any scale in scales { scale.level == level }
    }
}

spec fn has_right_counts(scale: Scale, sample: Grid, limits: Grid, parts: Parts) -> Bool {
  all = Kind { level: scale.level, only_shared: false }
  shared = Kind { level: scale.level, only_shared: true }
  scale.splits > 0
    and scale.splits == splits_from_row(sample, limits, all, parts, 0)
    and scale.shared == splits_from_row(sample, limits, shared, parts, 0)
}

// Whether each scale has all the splits that were noted at its level, and finds enough of them.
internal spec fn find_enough(scales: [Scale], levels: [List<Split>]) -> Bool {
  every scale in scales {
    scale.level < levels.size
      and scale.splits == levels[scale.level].size
      and scale.finds_enough_of(levels[scale.level])
  }
}

spec fn count_of(levels: [List<Split>], kind: Kind) -> Int {
  if not (0 <= kind.level < levels.size) { return 0 }
  splits = levels[kind.level]
  if kind.only_shared { splits.count(split => split.is_shared) } else { splits.size }
}
