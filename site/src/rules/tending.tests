import ./grower { Diary }

type Move = prune(u8) | set_cut(u8, Year?) | turn_to(Year)
type Moves = List<Move> where it.size <= 30

test "any moves give the plan and the tree that a plain list does" (seed: u32, moves: Moves) {
  var tending = Tending(Game(seed)), diary = Diary { seed }
  for move in moves {
    match move {
      :prune(pick) => {
        limbs = diary.tree().limbs
        which = pick % limbs.size
        tending.prune(which)
        if limbs[which].life is not :stub(_) { diary.set(which, diary.year) }
      }
      :set_cut(pick, year) => {
        tending.set_cut(pick % 30, year)
        diary.set(pick % 30, year)
      }
      :turn_to(year) => {
        tending.turn_to(year)
        diary.year = year
      }
    }

    expect tending.game.tree() == diary.tree()
    expect tending.game.plan.cuts.size == diary.cuts.size
    expect diary.cuts.all(cut => tending.game.plan.year_of(cut.which) == cut.year)
  }
}
