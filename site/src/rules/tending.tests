import ./grower { Diary, is_for_the_saw }

type Move = prune(u8) | set_cut(u8, Year?) | turn_to(Year) | fell | plant(Bool) | undo
type Moves = List<Move> where it.size <= 30

// How things stood before a move that Undo can take back.
data Earlier { diary: Diary, was_planted_over: Bool }

test "any moves give the plan and the tree that a plain list does" (seed: u32, moves: Moves) {
  var tending = Tending(Game(seed)), diary = Diary { seed }, history = List<Earlier>()
  for move in moves {
    before = copy diary
    match move {
      :prune(pick) => {
        limbs = diary.tree().limbs
        which = pick % limbs.size
        tending.prune(which)
        if is_for_the_saw(limbs[which]) { diary.set(which, diary.year) }
      }
      :set_cut(pick, year) => {
        tending.set_cut(pick % 30, year)
        diary.set(pick % 30, year)
      }
      :turn_to(year) => {
        tending.turn_to(year)
        (diary.year, diary.is_felled) = (year, false)
      }
      :fell => {
        tending.fell()
        diary.is_felled = true
      }
      :plant(is_new) => {
        diary = Diary { seed: if is_new { diary.seed +% 1 } else { diary.seed } }
        tending.plant(diary.seed)
      }
      :undo => {
        tending.undo()
        if history.pop() is some(it) {
          if it.was_planted_over { diary = it.diary } else { diary.cuts = it.diary.cuts }
        }
      }
    }

    if move is :prune(_) | :set_cut(_, _) | :plant(_) and diary != before {
      history.push(Earlier { diary: before, was_planted_over: move is :plant(_) })
    }

    expect tending.game.tree() == diary.tree() and tending.game.is_felled == diary.is_felled
    expect tending.game.plan.cuts.size == diary.cuts.size and tending.steps.size == history.size
    expect diary.cuts.all(cut => tending.game.plan.year_of(cut.which) == cut.year)
  }
}

test "Undo goes back through a hundred changes" {
  var tending = Tending(Game(1)), earlier = List<Game>()
  for k in 0..100 {
    earlier.push(tending.game)
    tending.set_cut(k % 3, 6 + k % 35)
  }

  for game in reverse earlier {
    tending.undo()
    expect tending.game == game
  }
}
