// An old forester, who sets a price for the player to beat.
import ./sawmill
import ./tree { Tree }

// Higher up, the trunk is too thin to grow clear boards, so its limbs are left to feed the rest.
const highest_cut = 3800

// A limb with less light than this no longer pays for its knot.
const least_useful_light = 55

// What the forester earns from this sapling, harvested at this age.
pub fn earnings(take tended: Tree, years: Int) -> Int {
  while tended.age() < years {
    for which, branch in copy tended.limbs {
      is_due = branch.light < least_useful_light and branch.bud.height < highest_cut
      if is_due { _ = tended.prune(which) }
    }

    tended.grow()
  }

  sawmill.value(sawmill.saw(tended))
}

test "tending a tree earns at least half as much again as neglect" {
  seed = u32(each(0..12))
  neglected = sawmill.value(sawmill.saw(Tree.wild(seed, 40)))
  expect earnings(Tree.wild(seed, 6), 40) * 2 > neglected * 3
}
