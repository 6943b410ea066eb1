// How many of a scale's splits a new one is drawn from.

part of scale

spec fn Split.is_like(self, tilt: Int, due: Step?, amount: Int) -> Bool {
  @tilt == tilt and @example.is_like(due, amount)
}

spec fn is_catalog_of(catalog: Catalog, splits: [Split]) -> Bool {
  every due: Step?, amount: Step {
    catalog.count_alike(due, amount)
      == splits.count(split => split.is_like(catalog.tilt, due, amount))
  }
}

// A new split is drawn from at least 30 of its scale's splits if that many are like it, and
// otherwise from as many as are.
pub proof fn enough_are_drawn_from(
  level: Size,
  splits: List<Split>,
  tilt: Tilt,
  due: Step?,
  amount: Step,
) {
  spec alike = splits.count(split => split.is_like(tilt, due, amount))

  require alike > 0

  claim if Scale.new(level, splits) returns scale {
    min(30, alike) <= scale.near(tilt, due, amount).count <= alike
  }
}
