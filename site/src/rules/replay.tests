import ./grower { Grower, usual_plan }
import ./sawmill

fn worth(cuts: Plan, year: Size = 40) -> Int { sawmill.value(sawmill.saw(tree_in(year, 1, cuts))) }

fn plan_of(pruned: Tree) -> Plan {
  var cuts = Plan()
  for which, branch in pruned.limbs {
    if branch.pruned_in is some(year) { cuts.set(which, year) }
  }

  cuts
}

test "a replay gives each of the forty years exactly, however many cuts it had" (grower: Grower) {
  springs = grower.springs(from: 6)
  cuts = plan_of(springs[40])
  for year, spring in springs {
    var autumn = copy spring
    for which, branch in springs[40].limbs {
      if branch.pruned_in == year { expect autumn.prune(which) }
    }

    expect tree_in(year, grower.seed, cuts) == autumn
  }
}

test "a replay past the last cut gives the tree that would have grown" (grower: Grower, age: Year) {
  var tended = copy grower.springs(from: 6)[age]
  for which in 0..tended.limbs.size by 3 { _ = tended.prune(which) }
  replayed = tree_in(40, grower.seed, plan_of(tended))
  while tended.age() < 40 { tended.grow() }
  expect replayed == tended
}

test "the usual plan has made three cuts by year 10, and makes £1,755 at 40" {
  young = tree_in(10, 1, usual_plan())
  expect young.limbs.filter_map(branch => branch.pruned_in) == [8, 9, 10] and young.leaves() == 738
  expect worth(usual_plan()) == 1755
}

test "a cut waits for its limb to sprout, and keeps the year that was asked for" {
  var cuts = Plan()
  cuts.set(12, 11)
  expect tree_in(40, 1, cuts).limbs[12].pruned_in == 11 and worth(cuts) == 954
  for which in 0..7 { cuts.set(which, 6) }
  late = tree_in(40, 1, cuts).limbs[12]
  expect late.sprouted_in == 13 and late.pruned_in == 13
  expect cuts.year_of(12) == 11 and worth(cuts) == 1514
}

test "a cut does nothing once its limb has snapped" {
  wild = Tree.wild(1, 40)
  expect wild.limbs[0].died_in == 9 and wild.limbs[0].snapped_in == 20
  var cuts = Plan()
  cuts.set(0, 19)
  expect worth(cuts) == 998
  cuts.set(0, 20)
  expect tree_in(40, 1, cuts) == wild and worth(cuts) == 948
}

test "moving a cut changes no ring up to the earlier of its years" (
  grower: Grower,
  pick: u8,
  year: Year?,
) {
  (before, which) = (grower.plan(), pick % 30)
  var after = copy before
  after.set(which, year)
  kept = min(before.year_of(which) else 40, year else 40)
  expect tree_in(40, grower.seed, after).rings[..kept]
    == tree_in(40, grower.seed, before).rings[..kept]
}
