// How many of a scale's splits a new one is drawn from.

part of scale

spec fn Split.is_like(self, tilt: Int, due: Step?, amount: Int) -> Bool {
  @tilt == tilt and @example.is_like(due, amount)
}

spec fn is_catalog_of(catalog: Catalog, splits: [Split]) -> Bool {
  every due: Step?, amount: Step {
    catalog.count_alike(due, amount)
      == splits.count(split => split.is_like(catalog.tilt, due, amount))
  }
}

// Whether a new split is drawn from at least 30 of these splits if that many are like it, and
// otherwise from as many as are.
internal spec fn Scale.finds_enough_of(self, splits: [Split]) -> Bool {
  every tilt: Tilt, due: Step?, amount: Step {
    alike = splits.count(split => split.is_like(tilt, due, amount))
    if alike > 0 { min(30, alike) <= @near(tilt, due, amount).count <= alike }
  }
}

proof fn enough_are_drawn_from(scale: Scale, splits: [Split]) {
  require every catalog in scale.catalogs { is_catalog_of(catalog, splits) }
  require every split in splits {
    any catalog in scale.catalogs { catalog.tilt == split.tilt }
  }

  claim scale.finds_enough_of(splits)
}
