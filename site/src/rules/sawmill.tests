import ./limb

// A tree of forty whose limbs below 5.5 m were each sawn off `delay` years after they sprouted.
fn tended(seed: u32, delay: Int) -> Tree {
  var grown = Tree(seed), limb_counts = List<Int>()
  for year in 0..40 {
    grown.grow()
    limb_counts.push(grown.limbs.size)
    for which in 0..(limb_counts.get(year - delay) else 0) {
      if grown.limbs[which].bud.height < 5500 { _ = grown.prune(which) }
    }
  }

  grown
}

test "pruning in good time earns more than pruning too early, too late or never" {
  seed: u32 = each(1, 2, 3)
  [early, timely, late, wild] =
    [0, 6, 20, 99].map(delay => value(saw(tended(seed, delay)))) else panic("four prices")
  expect timely > early * 3 / 2
  expect timely > late * 3 / 2
  expect timely > wild * 3 / 2 > 0
}

test "a seed or a sapling yields no boards" {
  var sapling = Tree(1)
  for _ in 0..each(0, 5) { sapling.grow() }
  expect saw(sapling) == []
}

// Tries every way of cutting the lane.
fn best_by_search(left: Int, bottom: Size, radii: [Size], limbs: [Limb]) -> Int {
  var best = 0
  for start in bottom..radii.size {
    for length in [12, 16, 20, 24] {
      top = start + length
      sawn = board.cut(Slot { left, bottom: start, top }, radii, limbs) else continue
      best = max(best, sawn.price() + best_by_search(left, top, radii, limbs))
    }
  }

  best
}

test "no other way of crosscutting a lane earns more" {
  grown = tended(1, each(8, 99))
  (left, radii) = (each(-207, 3, 143), grown.radii())
  best = best_by_search(left, 0, radii[..40], grown.limbs)
  expect best > 0
  expect value(crosscut(left, radii[..40], grown.limbs)) == best
}

// Whether the line along the middle of a limb passes through the slot, within this collar.
fn runs_through(branch: Limb, collar: limb.Collar, slot: Slot) -> Bool {
  for reach in collar.from..collar.to {
    (x, level) = (reach * branch.bud.side.sign, branch.height_at(reach) / 100)
    if slot.left < x < slot.left + 64 and slot.bottom <= level < slot.top { return true }
  }

  false
}

test "no limb runs through a clear board, and no dead one through a sound board" {
  grown = tended(each(1, 2), each(3, 9, 99))
  for sawn in saw(grown) {
    for branch in grown.limbs {
      for collar in branch.collars.filter(it => runs_through(branch, it, sawn.slot)) {
        expect sawn.grade() != :clear
        expect sawn.grade() != :sound or collar.grip == :tight
      }
    }
  }
}
