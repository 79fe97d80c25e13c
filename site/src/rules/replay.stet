// Grows a tree from its seed, making a plan's cuts on the way. Every tree that the player sees
// comes from here, so how they got to a year makes no difference.
import ./limb { Limb }
import ./plan { Plan, Year }
import ./tree { Tree }

// Whether the plan has been carried out on this limb, up to the end of this year. A cut that's due
// was made in its year, or as soon as the limb sprouted, unless the limb had snapped by then.
pub spec fn is_as_planned(branch: Limb, cut: Year?, year: Int) -> Bool {
  asked = cut else return branch.pruned_in is none
  if asked > year { return branch.pruned_in is none }
  if branch.snapped_in is some(snapped) { return snapped <= asked }
  branch.pruned_in == max(asked, branch.sprouted_in)
}

pub fn tree_in(year: Size, seed: u32, plan: Plan) -> Tree {
  claim result.seed == seed and result.age() == year
  claim every which, branch in result.limbs { is_as_planned(branch, plan.year_of(which), year) }

  var grown = Tree(seed)
  for _ in 0..year {
    grown.grow()
    for which in 0..grown.limbs.size {
      if plan.is_due(which, grown.age()) { _ = grown.prune(which) }
    }
  }

  grown
}
