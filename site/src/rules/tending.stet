// A game in progress, and the moves that a player can make in it.
import ./plan { Plan, Year, first_year, last_year }
import ./replay
import ./tree { Tree }

// The player is at the sawmill if the tree `is_felled`, and otherwise in the meadow.
pub data Game { seed: u32, plan: Plan, year: Year, is_felled: Bool }

pub fn Game.new(seed: u32) -> Game {
  Game { seed, plan: Plan(), year: first_year, is_felled: false }
}

pub fn Game.tree(self) -> Tree { replay.tree_in(@year, @seed, @plan) }

pub type Tending { pub readonly game: Game }

pub fn Tending.new(game: Game) -> Tending {
  claim result.game == game

  Tending { game }
}

// Stands the tree in the meadow, in any year. No cut is forgotten.
pub fn Tending.turn_to(edit self, year: Year) {
  claim @game == Game { ..old @game, year, is_felled: false }

  (@game.year, @game.is_felled) = (year, false)
}

pub fn Tending.fell(edit self) {
  claim @game == Game { ..old @game, is_felled: true }

  @game.is_felled = true
}

// Sets, moves or removes one limb's cut.
pub fn Tending.set_cut(edit self, which: Size, year: Year?) {
  claim @game == Game { ..old @game, plan: @game.plan }
  claim every other: Size {
    @game.plan.year_of(other)
      == (if other == which { year } else { (old @game).plan.year_of(other) })
  }

  @game.plan.set(which, year)
}

// Saws off a limb this year, unless it's a stub already.
pub fn Tending.prune(edit self, which: Size) {
  require which < @game.tree().limbs.size
  spec is_stub = (old @game).tree().limbs[which].life is :stub(_)
  claim if is_stub { self == old self } else { @game.plan.year_of(which) == @game.year }
  claim @game == Game { ..old @game, plan: @game.plan }
  claim every other: Size {
    other == which or @game.plan.year_of(other) == (old @game).plan.year_of(other)
  }

  if @game.tree().limbs[which].life is not :stub(_) { @set_cut(which, @game.year) }
}

pub fn Tending.plant(edit self, seed: u32) {
  claim @game == Game(seed)

  @game = Game(seed)
}
