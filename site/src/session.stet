// The tree that's being tended, and its calendar.
import ./picture/season
import ./rules/tree { Tree }

pub const first_year = 6
pub const last_year = 40

const seconds_a_year: F32 = 6

pub var standing: Tree = sapling(1)

// The rules grow a whole year at once, as it begins. This is how much of it the picture has shown.
pub var phase: F32 = 0.3

fn sapling(seed: u32) -> Tree {
  var young = Tree(seed)
  for _ in 0..first_year { young.grow() }
  young
}

pub fn pass_time(seconds: F32) {
  @phase += seconds / seconds_a_year
  if @standing.age() == last_year { @phase = min(@phase, season.end_of_growth) }
  if @phase >= 1 {
    @phase -= 1
    @standing.grow()
  }
}
