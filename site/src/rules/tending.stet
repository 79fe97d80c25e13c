// A tree that's being tended, whose years can be turned back to try another timing.
import ./tree { Tree }

// While the years are being turned, `before_turning` remembers the cuts of later years.
pub type Tending { pub readonly standing: Tree, before_turning: Tree? = none }
  claim if @before_turning is some(whole_life) { whole_life.seed == @standing.seed }

pub fn Tending.new(sapling: Tree) -> Tending {
  claim result.standing == sapling and result.plan() == sapling

  Tending { standing: sapling }
}

// The tree that has every cut that's still remembered.
pub fn Tending.plan(self) -> read Tree { @before_turning else @standing }

pub fn Tending.turn_to(edit self, year: Size) {
  // However often the years are turned, no cut is forgotten.
  claim @plan() == old @plan()
  claim @standing == (old @plan()).at_age(year)

  whole_life = copy @plan()
  (@standing, @before_turning) = (whole_life.at_age(year), whole_life)
}

pub fn Tending.grow(edit self) {
  claim @standing.age() == old @standing.age() + 1

  // It's the same tree that goes on, with all of its rings and all of its cuts.
  claim @standing.seed == old @standing.seed
  claim @standing.wood() == old @standing.wood() + @standing.leaves() * tree.wood_per_leaf
  claim every at, ring in old @standing.rings { @standing.rings[at] == ring }
  claim every at, before in old @standing.limbs {
    @standing.limbs[at].pruned_in == before.pruned_in
  }

  // A new year forgets the cuts that were undone.
  claim @plan() == @standing

  @standing.grow()
  @before_turning = none
}

// Saws off a limb, and returns false if it was a stub already.
pub fn Tending.prune(edit self, which: Size) -> Bool {
  require which < @standing.limbs.size
  claim result == ((old @standing).limbs[which].life is not :stub(_))
  claim @standing.limbs[which].life is :stub(_) and @standing.age() == old @standing.age()

  // The cut is dated, and leaves the rings and the other limbs as they were.
  claim if result { @standing.limbs[which].pruned_in == @standing.age() }
  claim @standing.rings == old @standing.rings and @standing.limbs.size == old @standing.limbs.size
  claim every at, before in old @standing.limbs { at == which or @standing.limbs[at] == before }

  // A new cut forgets the cuts that were undone, but a tap on a stub doesn't.
  claim if result { @plan() == @standing } else { self == old self }

  if not @standing.prune(which) { return false }
  @before_turning = none
  true
}
