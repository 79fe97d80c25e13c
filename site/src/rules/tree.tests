import ./grower { Grower }

test "a seedling's thirty leaves make 3,300 of wood, all of it below the tip" {
  tree = Tree.wild(1, 1)
  expect tree.wood() == 3300 and tree.height == 533
  expect tree.radii().count(radius => radius > 0) == 6
}

test "pruning a limb can let in enough light to save one below it" {
  var pruned = Tree.wild(1, 10)
  expect pruned.prune(7)
  pruned.grow()
  expect pruned.limbs[2].life == :living
  expect Tree.wild(1, 11).limbs[2].life == :dead(0)
}

test "pruning a well-lit limb makes the next ring thinner" {
  var pruned = Tree.wild(1, 10)
  expect pruned.prune(9)
  pruned.grow()
  expect pruned.trunk[0] < Tree.wild(1, 11).trunk[0]
}

test "pruning a dead limb costs no wood" {
  var pruned = Tree.wild(1, 14)
  expect pruned.limbs[0].life is :dead(_)
  expect pruned.prune(0)
  pruned.grow()
  expect pruned.trunk == Tree.wild(1, 15).trunk
}

test "a wild tree tapers, and shades out its low limbs but not its high ones" {
  tree = Tree.wild(each(0, 1, 2, 77, 4_294_967_295), 40)
  radii = tree.radii()
  for level in 1..level_count { expect radii[level] <= radii[level - 1] + 1 }
  expect tree.limbs[..5].all(branch => branch.life is not :living)
  expect tree.limbs[tree.limbs.size - 8..].all(branch => branch.life is :living)
}

test "a tree that's stripped every year is stunted, but lives" {
  var tree = Tree(1)
  for _ in 0..40 {
    tree.grow()
    for which in 0..tree.limbs.size { _ = tree.prune(which) }
  }

  expect tree.leaves() == 30
  expect tree.height < 6500 and tree.radii()[10] < 100
}

test "a sawn stub is shorter than a snapped one" (grower: Grower, age: u8) {
  for standing in grower.springs()[40 - age % 40].limbs {
    var branch = copy standing
    if branch.prune(0) {
      expect branch.life is :stub(end) and end - branch.buried() < 90
    }
  }
}

test "a living limb is buried as far as the bark that it comes out of" {
  tree = Tree.wild(each(1, 2), each(10, 25, 40))
  radii = tree.radii()
  for branch in tree.limbs.filter(it => it.life is :living) {
    exit = (branch.bud.height + branch.buried() * branch.bud.rise / 100) / 100

    // The limb may have climbed into this level since its burial was last measured.
    expect radii[exit] <= branch.buried() <= radii[exit - 1] + 1
  }
}

// The year in which the trunk grew past this reach of a limb's center line.
fn year_buried(tree: Tree, bud: Bud, reach: Int) -> Int {
  level = (bud.height + reach * bud.rise / 100) / 100
  1 + (tree.rings.find_where(ring => ring.radii[level] > reach) else 99)
}

test "a limb that climbs onto a thinner level gets no tight knot from wood that grew after its cut" {
  var tree = Tree(1)
  for _ in 0..40 {
    tree.grow()
    for which in 0..tree.limbs.size { _ = tree.prune(which) }
  }

  for branch in tree.limbs {
    cut_in = branch.pruned_in else panic("every limb was cut")
    for collar in branch.collars {
      is_older_than_cut = year_buried(tree, branch.bud, collar.to - 1) <= cut_in
      expect is_older_than_cut == (collar.grip == :tight)
    }
  }
}

test "a limb's dates are the years in which it was first seen, first dead and first a stub" (
  grower: Grower,
) {
  springs = grower.springs()
  for which, branch in springs[40].limbs {
    lives = springs.map(it => it.limbs.get(which)?.life)
    expect branch.sprouted_in == lives.find_where(life => life is not none)
    expect branch.died_in == lives.find_where(life => life is some(:dead(_)))
    first_stub = lives.find_where(life => life is some(:stub(_)))

    // A year's cuts come after its spring, so a limb that's sawn is first a stub in the next.
    was_sawn_first = branch.pruned_in is some(year) and first_stub == year + 1
    expect branch.snapped_in == (if was_sawn_first { none } else { first_stub })
  }
}
