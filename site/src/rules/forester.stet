// An old forester, who sets a price for the player to beat.
import ./plan { Plan, first_year, last_year }
import ./replay
import ./sawmill
import ./tree { Tree }

// Higher up, the trunk is too thin to grow clear boards, so its limbs are left to feed the rest.
const highest_cut = 3800

// A limb with less light than this no longer pays for its knot.
const least_useful_light = 55

// The cuts that the forester makes on this tree, through its last year.
pub fn plan_for(seed: u32) -> Plan {
  var tended = Tree.wild(seed, first_year), cuts = Plan()
  for year in first_year..=last_year {
    for which, branch in copy tended.limbs {
      is_due = branch.light < least_useful_light and branch.bud.height < highest_cut
      if is_due and tended.prune(which) { cuts.set(which, year) }
    }

    tended.grow()
  }

  cuts
}

// What the forester earns from this tree, harvested at this age.
pub fn earnings(seed: u32, years: Size) -> Int {
  sawmill.value(sawmill.saw(replay.tree_in(years, seed, plan_for(seed))))
}

test "tending a tree earns at least half as much again as neglect" {
  seed = u32(each(0..12))
  neglected = sawmill.value(sawmill.saw(Tree.wild(seed, 40)))
  expect earnings(seed, 40) * 2 > neglected * 3
}

test "his plan earns just what he would by pruning as he went" (seed: u32, age: plan.Year) {
  var tended = Tree.wild(seed, 6)
  while tended.age() < age {
    for which, branch in copy tended.limbs {
      is_standing = branch.life is not :stub(_)
      if is_standing and branch.light < 55 and branch.bud.height < 3800 { _ = tended.prune(which) }
    }

    tended.grow()
  }

  expect earnings(seed, age) == sawmill.value(sawmill.saw(tended))
}
