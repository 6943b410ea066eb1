// What learning has to find in a sample.

part of survey

// Whether there's a scale for just the levels at which the sample has a split, finest first, and
// each has the right counts.
internal spec fn are_scales_of(scales: [Scale], sample: Grid, limits: Grid, parts: Parts) -> Bool {
  (every scale in scales { scale.is_of(sample, limits, parts) })
    and (every j, scale in scales {
      every i in 0..j { scales[i].level < scale.level }
    })
    and every level in 1..64 {
      splits_from_row(sample, limits, Kind { level, only_shared: false }, parts, 0) == 0
        or any scale in scales { scale.level == level }
    }
}

spec fn Scale.is_of(self, sample: Grid, limits: Grid, parts: Parts) -> Bool {
  all = Kind { level: @level, only_shared: false }
  shared = Kind { level: @level, only_shared: true }
  @splits > 0
    and @splits == splits_from_row(sample, limits, all, parts, 0)
    and @shared == splits_from_row(sample, limits, shared, parts, 0)
}

spec fn Split.is_like(self, tilt: Int, due: Step?, amount: Int) -> Bool {
  @tilt == tilt and @example.is_like(due, amount)
}

spec fn is_catalog_of(catalog: Catalog, splits: [Split]) -> Bool {
  every due: Step?, amount: Step {
    catalog.count_alike(due, amount)
      == splits.count(split => split.is_like(catalog.tilt, due, amount))
  }
}

// A new split is drawn from at least 30 of its scale's splits if that many are like it, and
// otherwise from as many as are.
pub proof fn enough_are_drawn_from(
  level: Size,
  splits: List<Split>,
  tilt: Tilt,
  due: Step?,
  amount: Step,
) {
  spec alike = splits.count(split => split.is_like(tilt, due, amount))

  require alike > 0

  claim if Scale.new(level, splits) returns scale {
    min(30, alike) <= scale.near(tilt, due, amount).count <= alike
  }
}

spec fn count_of(levels: [List<Split>], kind: Kind) -> Int {
  if not (0 <= kind.level < levels.size) { return 0 }
  splits = levels[kind.level]
  if kind.only_shared { splits.count(split => split.is_shared) } else { splits.size }
}
