// Generated games, for the tests that need a whole life of pruning.
import random
import ./tree { Tree }

// Someone who prunes at random. Each year, each limb has `zeal` chances in a hundred of being cut.
pub data Grower { seed: u32, whim: u32, zeal: Zeal }

table Zeal | percent: Int {
  idle     | 0
  sparing  | 3
  steady   | 10
  keen     | 25
  ruthless | 70
}

// A few neighboring limbs that are never cut. They grow thick, and leave a steep step in the trunk.
pub data Spared { first: u8, count: u8 }

fn Spared.has(self, which: Size) -> Bool { 0 <= which - @first % 20 < @count % 8 }

// The tree at each age from 0 to 40, before that year's cuts.
pub fn Grower.springs(self, spared: Spared = Spared { first: 0, count: 0 }) -> List<Tree> {
  var tended = Tree(@seed), rng = random.new(@whim)
  var springs: List<Tree> = [tended]
  for _ in 0..40 {
    for which in 0..tended.limbs.size {
      if rng.below(100) < @zeal.percent and not spared.has(which) { _ = tended.prune(which) }
    }

    tended.grow()
    springs.push(tended)
  }

  springs
}

pub data Cut { year: Int, which: Size }

// A plain model of the years' slider: the cuts that have been made, and those that would come back.
pub data Diary { seed: u32, year: Int = 6, made: List<Cut> = [], remembered: List<Cut> = [] }

pub fn Diary.grow(edit self) { (@year, @remembered) = (@year + 1, @made) }

pub fn Diary.prune(edit self, which: Size) {
  @made.push(Cut { year: @year, which })
  @remembered = @made
}

pub fn Diary.turn_to(edit self, year: Int) {
  (@year, @made) = (year, @remembered.filter(cut => cut.year < year))
}

// Grows the tree from its seed, making the cuts on the way.
pub fn Diary.tree(self) -> Tree {
  var grown = Tree(@seed)
  for year in 1..=@year {
    grown.grow()
    for cut in @made.filter(it => it.year == year) { _ = grown.prune(cut.which) }
  }

  grown
}
