// Limbs that have been sawn off, or have snapped, and are still in sight.
import ./picture/bough { Bough }
import ./rules/limb { Limb }
import ./rules/tree { Tree }

pub var boughs: List<Bough> = []

pub fn pass_time(seconds: F32) {
  for edit it in @boughs { it.fall(seconds) }
  @boughs.retain(it => it.opacity > 0)
}

// Lets fall each of these limbs that has just been sawn or has just snapped, and gives the highest
// that was sawn. Only sawdust falls from a stub.
pub fn drop_lost_limbs(old_limbs: [Limb], old_boughs: [Bough], standing: Tree) -> Size? {
  var highest_sawn: Size? = none
  for which, branch in standing.limbs {
    it = old_boughs.get(which) else break
    is_sawn = branch.pruned_in == standing.age() and old_limbs[which].can_be_sawn()
    has_snapped = branch.snapped_in == standing.age() and not it.is_stub()
    if is_sawn { highest_sawn = which }
    if is_sawn or has_snapped { @boughs.push(it) }
  }

  highest_sawn
}

pub fn drop_crown(crown: [Bough]) { @boughs.extend(crown.filter(it => not it.is_stub())) }

// A limb that a new plan has put back on the tree mustn't go on falling beside it.
pub fn forget_restored(crown: [Bough]) {
  stubs = crown.filter(it => it.is_stub()).map(it => it.number)
  @boughs.retain(it => stubs.has(it.number))
}

// A limb that came off in winter mustn't blossom where it lies.
pub fn strip_leaves() {
  for edit it in @boughs { it.leaves = 0 }
}

pub fn clear() { @boughs = [] }
