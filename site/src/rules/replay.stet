// Grows a tree from its seed, making a plan's cuts on the way. Every tree that the player sees
// comes from here, so how they got to a year makes no difference.
import ./limb { Limb }
import ./plan { Plan, Year }
import ./tree { Tree }

part proofs/replay

// Whether the plan has been carried out on this limb, up to the end of this year. A cut that's due
// was made in its year, or as soon as the limb sprouted, unless the limb had snapped by then and
// its stub is too short to saw.
pub spec fn is_as_planned(branch: Limb, cut: Year?, year: Int) -> Bool {
  asked = cut else return branch.pruned_in is none
  if asked > year { return branch.pruned_in is none }
  if branch.pruned_in is some(sawn) { return sawn == max(asked, branch.sprouted_in) }
  branch.snapped_in is some(snapped) and snapped <= asked and not branch.can_be_sawn()
}

// Whether the tree's limbs are all as planned, and none has a date that's still to come.
spec fn follows(grown: Tree, plan: Plan) -> Bool {
  every which, branch in grown.limbs {
    is_as_planned(branch, plan.year_of(which), grown.age())
      and branch.sprouted_in <= grown.age()
      and (branch.snapped_in else 0) <= grown.age()
  }
}

pub fn tree_in(year: Size, seed: u32, plan: Plan) -> Tree {
  claim result.seed == seed and result.age() == year
  claim every which, branch in result.limbs { is_as_planned(branch, plan.year_of(which), year) }
  claim year_by_year(year, seed, plan) == result

  var grown = Tree(seed)
  for age in 0..year {
    invariant grown.seed == seed and grown.age() == age and follows(grown, plan)
    invariant year_by_year(age, seed, plan) == grown

    grown = a_year_on(grown, plan)
  }

  grown
}

// Whether `after` is the same tree a year later, with all of its rings and its cuts.
spec fn goes_on_from(before: Tree, after: Tree) -> Bool {
  ring = after.rings.last() else return false
  after.rings == before.rings + [ring]
    and after.limbs.size >= before.limbs.size
    and every which, branch in before.limbs {
      branch.pruned_in is none or after.limbs[which].pruned_in == branch.pruned_in
    }
}

pub fn a_year_on(take grown: Tree, plan: Plan) -> Tree {
  claim result.seed == (old grown).seed and result.age() == (old grown).age() + 1
  claim goes_on_from(old grown, result)
  claim if follows(old grown, plan) { follows(result, plan) }

  grown.grow()
  make_cuts(edit grown, due_in(grown, plan))
  grown
}

// For each limb, whether its cut is due.
fn due_in(grown: Tree, plan: Plan) -> List<Bool> {
  List.filled_by(grown.limbs.size, which => plan.is_due(which, grown.age()))
}

spec fn is_cut(before: Limb, after: Limb, is_due: Bool, year: Int) -> Bool {
  if not is_due or not before.can_be_sawn() { return after == before }
  limb.is_sawn(before, after, year)
}

fn make_cuts(edit grown: Tree, due: [Bool]) {
  require due.size == grown.limbs.size
  claim tree.is_same_but_for_limbs(old grown, grown)
  claim grown.limbs.size == due.size
  claim every which, before in old grown.limbs {
    is_cut(before, grown.limbs[which], due[which], grown.age())
  }

  for which, is_due in due {
    invariant every at, before in old grown.limbs {
      is_cut(before, grown.limbs[at], at < which and due[at], grown.age())
    }

    if is_due { _ = grown.prune(which) }
  }
}
