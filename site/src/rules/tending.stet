// A game in progress, and the moves that a player can make in it.
import json { Json }
import ./plan { Plan, Year, first_year, last_year }
import ./replay
import ./tree { Tree }

// The player is at the sawmill if the tree `is_felled`, and otherwise in the meadow.
pub data Game { seed: u32, plan: Plan, year: Year, is_felled: Bool }
pub Game is Json

pub fn Game.new(seed: u32) -> Game {
  Game { seed, plan: Plan(), year: first_year, is_felled: false }
}

pub fn Game.tree(self) -> Tree { replay.tree_in(@year, @seed, @plan) }

// A saved game that fails this is damaged.
pub fn Game.has_only_real_limbs(self) -> Bool {
  bud_count = Tree(@seed).buds.size
  @plan.cuts.all((which, _) => which < bud_count)
}

// What Undo would bring back.
pub type Step = replanned(Plan) | replanted(Game)

// `steps` runs from the oldest to the newest.
pub type Tending { pub readonly game: Game, pub readonly steps: List<Step> = [] }

pub fn Tending.new(game: Game) -> Tending {
  claim result.game == game and result.steps.is_empty()

  Tending { game }
}

// Stands the tree in the meadow, in any year. No cut is forgotten.
pub fn Tending.turn_to(edit self, year: Year) {
  claim @game == Game { ..old @game, year, is_felled: false } and @steps == old @steps

  (@game.year, @game.is_felled) = (year, false)
}

pub fn Tending.fell(edit self) {
  claim @game == Game { ..old @game, is_felled: true } and @steps == old @steps

  @game.is_felled = true
}

// Whether only the plan has changed, in one step, or in none if it's the same as it was.
spec fn is_replanned(before: Tending, after: Tending) -> Bool {
  if after.game.plan == before.game.plan { return after == before }
  after.game == Game { ..before.game, plan: after.game.plan }
    and after.steps == before.steps + [Step.replanned(before.game.plan)]
}

pub fn Tending.replan(edit self, plan: Plan) {
  claim @game.plan == plan and is_replanned(old self, self)

  if plan != @game.plan { @steps.push(:replanned(replace(edit @game.plan, plan))) }
}

// Sets, moves or removes one limb's cut.
pub fn Tending.set_cut(edit self, which: Size, year: Year?) {
  claim @game.plan.year_of(which) == year and is_replanned(old self, self)
  claim if (old @game).plan.year_of(which) == year { self == old self }
  claim every other: Size {
    other == which or @game.plan.year_of(other) == (old @game).plan.year_of(other)
  }

  var changed = copy @game.plan
  changed.set(which, year)
  @replan(changed)
}

// Saws off a limb or a snapped stub this year, if it can be sawn.
pub fn Tending.prune(edit self, which: Size) {
  require which < @game.tree().limbs.size
  spec can_be_sawn = (old @game).tree().limbs[which].can_be_sawn()
  claim if can_be_sawn { @game.plan.year_of(which) == @game.year } else { self == old self }
  claim is_replanned(old self, self)
  claim every other: Size {
    other == which or @game.plan.year_of(other) == (old @game).plan.year_of(other)
  }

  if @game.tree().limbs[which].can_be_sawn() { @set_cut(which, @game.year) }
}

pub fn Tending.plant(edit self, seed: u32) {
  claim @game == Game(seed)
  claim @steps
    == (if @game == old @game { old @steps } else { old @steps + [Step.replanted(old @game)] })

  if Game(seed) != @game { @steps.push(:replanted(replace(edit @game, Game(seed)))) }
}

pub fn Tending.undo(edit self) {
  claim @steps == (old @steps)[..max(old @steps.size - 1, 0)]
  claim @game == match (old @steps).last() {
    some(:replanned(plan)) => Game { ..old @game, plan }
    some(:replanted(game)) => game
    none => old @game
  }

  step = @steps.pop() else return
  match step {
    :replanned(plan) => @game.plan = plan
    :replanted(game) => @game = game
  }
}
