import ./grower { Diary }

type Year = Size where 6 <= it <= 40
type Step = grow | prune(u8) | turn_to(Year)
type Steps = List<Step> where it.size <= 30

test "turning the years keeps and forgets cuts as a plain list does" (seed: u32, steps: Steps) {
  var tending = Tending(Tree.wild(seed, 6)), diary = Diary { seed }
  for step in steps {
    match step {
      :grow => {
        tending.grow()
        diary.grow()
      }
      :prune(pick) => {
        which = pick % tending.standing.limbs.size
        is_stub = tending.standing.limbs[which].life is :stub(_)
        expect tending.prune(which) != is_stub
        if not is_stub { diary.prune(which) }
      }
      :turn_to(year) => {
        tending.turn_to(year)
        diary.turn_to(year)
      }
    }

    expect tending.standing == diary.tree()
    limbs = tending.plan().limbs
    expect limbs.count(branch => branch.pruned_in is not none) == diary.remembered.size
    expect diary.remembered.all(cut => limbs[cut.which].pruned_in == cut.year)
  }
}
