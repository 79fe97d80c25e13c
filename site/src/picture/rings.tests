import ../rules/grower { Grower }

test "wood is dated to the year in which the trunk grew past it" {
  grown = Tree.wild(1, 40)
  year = each(8, 20, 39)
  between = meters(grown.rings[year - 1].radii[10] + grown.rings[year].radii[10]) / 2
  expect floor(Rings(outlines(grown), 40).growth_at(between, 1).year) == F32(year)
}

test "each year's ring is drawn where the trunk stood that year, but for the smoothing" (
  grower: Grower,
) {
  springs = grower.springs()
  cells = outlines(springs[40])
  for year in 1..=40 {
    (drawn, radii) = (Rings(cells, F32(year)), springs[year].radii())

    // The last few levels are drawn narrower, so that the trunk comes to a point.
    for level in 0..springs[year].height / level_height - 6 {
      nearby = radii[max(level - 3, 0)..level + 4].map(radius => meters(radius))
      radius = drawn.radius(meters(level * level_height))
      expect (nearby.min() else 0) - 0.0001 <= radius <= (nearby.max() else 0) + 0.0001
    }

    expect drawn.radius(meters(springs[year].height + 10)) < 0
  }
}
