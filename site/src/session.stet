// The tree that's being tended, and its calendar.
import ./picture/bough { Bough }
import ./picture/portrait
import ./picture/season
import ./rules/tree { Tree }

pub const first_year = 6
pub const last_year = 40

const seconds_a_year: F32 = 6

pub var standing: Tree = sapling(1)

// The rules grow a whole year at once, as it begins. This is how much of it the picture has shown.
pub var phase: F32 = 0.3

pub live to_come = season.growth_to_come(@phase)

// Limbs that have been sawn off, or have snapped, and are still in sight.
pub var falling: List<Bough> = []

fn sapling(seed: u32) -> Tree {
  var young = Tree(seed)
  for _ in 0..first_year { young.grow() }
  young
}

pub fn pass_time(seconds: F32) {
  for edit it in @falling { it.fall(seconds) }
  @falling.retain(it => it.opacity > 0)
  @phase += seconds / seconds_a_year
  if @standing.age() == last_year { @phase = min(@phase, season.end_of_growth) }
  if @phase >= 1 {
    @phase -= 1
    begin_year()
  }
}

fn begin_year() {
  // A limb that came off in winter mustn't blossom where it lies.
  for edit it in @falling { it.leaves = 0 }

  before = portrait.boughs_of(@standing, 0, 0)
  @standing.grow()
  for which, it in before {
    has_snapped = not it.is_stub() and @standing.limbs[which].life is :stub(_)
    if has_snapped { @falling.push(it) }
  }
}

pub fn prune(which: Size) {
  before = Bough.of(@standing.limbs[which], which, @to_come, 0)
  if @standing.prune(which) { @falling.push(before) }
}
