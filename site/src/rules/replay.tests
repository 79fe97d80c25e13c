import ./grower { Grower, usual_plan }
import ./sawmill

fn worth(cuts: Plan, year: Size = 40) -> Int { sawmill.value(sawmill.saw(tree_in(year, 1, cuts))) }

fn plan_of(pruned: Tree) -> Plan {
  var cuts = Plan()
  for which, branch in pruned.limbs {
    if branch.pruned_in is some(year) { cuts.set(which, year) }
  }

  cuts
}

test "a replay gives each of the forty years exactly, however many cuts it had" (grower: Grower) {
  springs = grower.springs(from: 6)
  cuts = plan_of(springs[40])
  for year, spring in springs {
    var autumn = copy spring
    for which, branch in springs[40].limbs {
      if branch.pruned_in == year { expect autumn.prune(which) }
    }

    expect tree_in(year, grower.seed, cuts) == autumn
  }
}

test "a replay past the last cut gives the tree that would have grown" (grower: Grower, age: Year) {
  var tended = copy grower.springs(from: 6)[age]
  for which in 0..tended.limbs.size by 3 { _ = tended.prune(which) }
  replayed = tree_in(40, grower.seed, plan_of(tended))
  while tended.age() < 40 { tended.grow() }
  expect replayed == tended
}

test "the usual plan has made three cuts by year 10, and makes £1,755 at 40" {
  young = tree_in(10, 1, usual_plan())
  expect young.limbs.filter_map(branch => branch.pruned_in) == [8, 9, 10] and young.leaves() == 738
  expect worth(usual_plan()) == 1755
}

test "a cut waits for its limb to sprout, and keeps the year that was asked for" {
  var cuts = Plan()
  cuts.set(12, 11)
  expect tree_in(40, 1, cuts).limbs[12].pruned_in == 11 and worth(cuts) == 954
  for which in 0..7 { cuts.set(which, 6) }
  late = tree_in(40, 1, cuts).limbs[12]
  expect late.sprouted_in == 13 and late.pruned_in == 13
  expect cuts.year_of(12) == 11 and worth(cuts) == 1514
}

fn only_limb_1(year: Year) -> Plan {
  var cuts = Plan()
  cuts.set(0, year)
  cuts
}

test "a cut in the year that its limb snaps, or a later one, is made in that year" {
  wild = Tree.wild(1, 40)
  expect wild.limbs[0].died_in == 9 and worth(Plan()) == 948
  expect wild.limbs[..3].filter_map(branch => branch.snapped_in) == [20, 22, 22]
  (year, earned) = each((19, 998), (20, 998), (21, 998), (22, 948), (25, 948))
  sawn = tree_in(40, 1, only_limb_1(year)).limbs[0]
  expect sawn.pruned_in == year and worth(only_limb_1(year)) == earned
  expect sawn.snapped_in == (if year >= 20 { some(20) } else { none })
}

test "a cut does nothing once its stub is too short to saw, or has healed" {
  expect tree_in(40, 1, only_limb_1(each(26..=40))) == Tree.wild(1, 40)
}

test "sawing limb 1's stub in year 21 turns one Rustic board Clear, and changes no other" {
  (before, after) = (sawmill.saw(Tree.wild(1, 40)), sawmill.saw(tree_in(40, 1, only_limb_1(21))))
  (was, now) =
    (before.map(it => (it.grade(), it.price())), after.map(it => (it.grade(), it.price())))
  expect was.size == now.size
  changes = List.filled_by(was.size, k => (was[k], now[k])).filter(((a, b)) => a != b)
  expect changes == [((:rustic, 11), (:clear, 61))]
}

test "sawing a snapped stub changes no ring and no other limb, and never adds to its knot" (
  grower: Grower,
  delay: u8,
) {
  before = tree_in(40, grower.seed, grower.plan())
  for which, branch in before.limbs {
    snapped = branch.snapped_in else continue
    if branch.pruned_in is not none { continue }
    var cuts = grower.plan()
    cuts.set(which, min(snapped + delay % 12, 40))
    after = tree_in(40, grower.seed, cuts)
    expect after.rings == before.rings and after.limbs.size == before.limbs.size
    for at, other in before.limbs { expect at == which or after.limbs[at] == other }
    expect after.limbs[which].snapped_in == snapped
    expect after.limbs[which].buried() <= branch.buried()
  }
}

test "cuts that come before their limbs snap give the tree of a saw that spares every stub" (
  grower: Grower,
) {
  var cuts = grower.plan(), grown = Tree(grower.seed)
  for year in 1..=40 {
    grown.grow()
    for which, branch in copy grown.limbs {
      if branch.snapped_in is not none { cuts.set(which, none) }
      if cuts.is_due(which, year) and branch.life is not :stub(_) { _ = grown.prune(which) }
    }
  }

  expect tree_in(40, grower.seed, cuts) == grown
}

test "moving a cut changes no ring up to the earlier of its years" (
  grower: Grower,
  pick: u8,
  year: Year?,
) {
  (before, which) = (grower.plan(), pick % 30)
  var after = copy before
  after.set(which, year)
  kept = min(before.year_of(which) else 40, year else 40)
  expect tree_in(40, grower.seed, after).rings[..kept]
    == tree_in(40, grower.seed, before).rings[..kept]
}
