// Generated games, for the tests that need a whole life of pruning.
import random
import ./limb { Limb }
import ./plan { Plan }
import ./tree { Tree }

// Someone who prunes at random. Each year, each limb has `zeal` chances in a hundred of being cut.
pub data Grower { seed: u32, whim: u32, zeal: Zeal }

table Zeal | percent: Int {
  idle     | 0
  sparing  | 3
  steady   | 10
  keen     | 25
  ruthless | 70
}

// A few neighboring limbs that are never cut. They grow thick, and leave a steep step in the trunk.
pub data Spared { first: u8, count: u8 }

fn Spared.has(self, which: Size) -> Bool { 0 <= which - @first % 20 < @count % 8 }

// The tree at each age from 0 to 40, before that year's cuts. Pruning begins at the age `from`.
pub fn Grower.springs(
  self,
  spared: Spared = Spared { first: 0, count: 0 },
  from: Int = 0,
) -> List<Tree> {
  var tended = Tree(@seed), rng = random.new(@whim)
  var springs: List<Tree> = [tended]
  for age in 0..40 {
    for which in 0..tended.limbs.size {
      if age >= from and rng.below(100) < @zeal.percent and not spared.has(which) {
        _ = tended.prune(which)
      }
    }

    tended.grow()
    springs.push(tended)
  }

  springs
}

// Cuts in any years, so that some come before their limbs have sprouted, and some too late.
pub fn Grower.plan(self) -> Plan {
  var cuts = Plan(), rng = random.new(@whim)
  for which in 0..30 {
    if rng.below(25) < @zeal.percent { cuts.set(which, 6 + rng.below(35)) }
  }

  cuts
}

// Cuts limb 1 in year 8, limb 2 in year 9, and so on to limb 17.
pub fn usual_plan() -> Plan {
  var cuts = Plan()
  for which in 0..17 { cuts.set(which, 8 + which) }
  cuts
}

pub data Cut { year: Int, which: Size }

// A plain model of a game, with a list for its plan.
pub data Diary { seed: u32, year: Int = 6, is_felled: Bool = false, cuts: List<Cut> = [] }

pub fn Diary.set(edit self, which: Size, year: Int?) {
  @cuts.retain(cut => cut.which != which)
  if year is some(asked) { @cuts.push(Cut { year: asked, which }) }
  @cuts.sort_by(cut => cut.which)
}

// Whether the saw takes this limb. It takes a snapped stub too, if it can leave its usual stub.
pub fn is_for_the_saw(branch: Limb) -> Bool {
  match branch.life {
    :living | :dead(_) => true
    :stub(_) if branch.pruned_in is not none => false
    :stub(end) => end - branch.buried() >= 10 + branch.radius() / 2
  }
}

// Grows the tree from its seed. A cut is tried once, and is put off only if its limb isn't there.
pub fn Diary.tree(self) -> Tree {
  var grown = Tree(@seed), waiting = List<Cut>()
  for year in 1..=@year {
    grown.grow()
    waiting.extend(@cuts.filter(cut => cut.year == year))
    for cut in waiting {
      if cut.which < grown.limbs.size and is_for_the_saw(grown.limbs[cut.which]) {
        expect grown.prune(cut.which)
      }
    }

    waiting.retain(cut => cut.which >= grown.limbs.size)
  }

  grown
}
