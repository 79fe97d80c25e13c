import ./grower { Grower, Spared }
import ./limb

// A tree of forty whose limbs below 5.5 m were each sawn off `delay` years after they sprouted.
fn tended(seed: u32, delay: Int) -> Tree {
  var grown = Tree(seed), limb_counts = List<Int>()
  for year in 0..40 {
    grown.grow()
    limb_counts.push(grown.limbs.size)
    for which in 0..(limb_counts.get(year - delay) else 0) {
      if grown.limbs[which].bud.height < 5500 { _ = grown.prune(which) }
    }
  }

  grown
}

test "pruning in good time earns more than pruning too early, too late or never" {
  seed: u32 = each(1, 2, 3)
  [early, timely, late, wild] =
    [0, 6, 20, 99].map(delay => value(saw(tended(seed, delay)))) else panic("four prices")
  expect timely > early * 3 / 2
  expect timely > late * 3 / 2
  expect timely > wild * 3 / 2 > 0
}

test "a seed or a sapling yields no boards" {
  var sapling = Tree(1)
  for _ in 0..each(0, 5) { sapling.grow() }
  expect saw(sapling) == []
}

// Tries every way of cutting the lane.
fn best_by_search(left: Int, bottom: Size, radii: [Size], limbs: [Limb]) -> Int {
  var best = 0
  for start in bottom..radii.size {
    for length in [12, 16, 20, 24] {
      top = start + length
      sawn = board.cut(Slot { left, bottom: start, top }, radii, limbs) else continue
      best = max(best, sawn.price() + best_by_search(left, top, radii, limbs))
    }
  }

  best
}

test "no other way of crosscutting a lane earns more" {
  grown = tended(1, each(8, 99))
  (left, radii) = (each(-207, 3, 143), grown.radii())
  best = best_by_search(left, 0, radii[..40], grown.limbs)
  expect best > 0
  expect value(crosscut(left, radii[..40], grown.limbs)) == best
}

test "nor does one in any four meters of any lane, on generated games" (
  grower: Grower,
  lane: u8,
  start: u8,
) {
  set_time_limit(4m)
  grown = grower.springs()[40]
  (left, bottom) = ((Int(lane % 10) - 5) * 70 + 3, Size(start % 50))
  var radii = grown.radii()
  radii.truncate(bottom + 40)
  radii[..bottom].fill(0)
  expect value(crosscut(left, radii, grown.limbs))
    == best_by_search(left, bottom, radii, grown.limbs)
}

// Whether the line along the middle of a limb passes through the slot, within this collar.
fn runs_through(branch: Limb, collar: limb.Collar, slot: Slot) -> Bool {
  for reach in collar.from..collar.to {
    (x, level) = (reach * branch.bud.side.sign, branch.height_at(reach) / 100)
    if slot.left < x < slot.left + 64 and slot.bottom <= level < slot.top { return true }
  }

  false
}

test "no limb runs through a clear board, and no dead one through a sound board" {
  grown = tended(each(1, 2), each(3, 9, 99))
  for sawn in saw(grown) {
    for branch in grown.limbs {
      for collar in branch.collars.filter(it => runs_through(branch, it, sawn.slot)) {
        expect sawn.grade() != :clear
        expect sawn.grade() != :sound or collar.grip == :tight
      }
    }
  }
}

// One millimeter of a limb. `x` is its left side.
data Sliver { x: Int, low: Int, high: Int, is_loose: Bool }

// A limb's buried wood, worked out afresh from how the tree stood each year, without its collars.
fn slivers(springs: [Tree], which: Size) -> List<Sliver> {
  bud = springs[40].limbs[which].bud
  var found = List<Sliver>()
  for reach in 0..1000 {
    height = bud.height + reach * bud.rise / 100
    burier = springs.first_where(it => {
      which < it.limbs.size and reach < (it.rings[it.age() - 1].radii.get(height / 100) else 0)
    }) else continue

    branch = burier.limbs[which]
    if branch.life is :stub(end) and reach >= end { break }
    found.push(Sliver {
      x: if bud.side == :right { reach } else { -reach - 1 },
      low: height - branch.radius(),
      high: bud.height + (reach + 1) * bud.rise / 100 + branch.radius(),
      is_loose: branch.life is not :living,
    })
  }

  found
}

test "every board's grade follows from how its limbs stood when its wood grew" (
  grower: Grower,
  spared: Spared,
) {
  springs = grower.springs(spared: spared)
  limbs = List.filled_by(springs[40].limbs.size, which => slivers(springs, which))
  for sawn in saw(springs[40]) {
    Slot { left, bottom, top } = sawn.slot
    inside = limbs.map(all => all.filter(it => {
      left <= it.x < left + 64 and it.high >= bottom * 100 and it.low < top * 100
    }))

    knots = inside.filter(knot => not knot.is_empty())
    expect sawn.knots.size == knots.size
    for which, wood in inside {
      grips = sawn.knots.filter(knot => knot.limb == which).map(knot => knot.grip)
      expect grips.size == min(wood.size, 1) and grips.has(:loose) == wood.any(it => it.is_loose)
    }

    expect sawn.grade() == match knots.count(knot => knot.any(it => it.is_loose)) {
      0 => if knots.is_empty() { :clear } else { :sound }
      1 => :rustic
      else => :crate
    }
  }
}

test "the mill keeps to its lanes and lengths, and leaves no room for another board" (
  grower: Grower,
  age: u8,
) {
  felled = grower.springs()[40 - age % 35]
  (boards, radii) = (saw(felled), felled.radii())
  for sawn in boards {
    expect sawn.slot.left.floor_mod(70) == 3 and sawn.slot.length() is 1200 | 1600 | 2000 | 2400
  }

  for lane in -10..10 {
    left = lane * 70 + 3
    for bottom in 0..96 {
      is_taken = boards.any(it => {
        it.slot.left == left and it.slot.bottom < bottom + 12 and bottom < it.slot.top
      })

      expect is_taken or board.cut(Slot { left, bottom, top: bottom + 12 }, radii, []) is none
    }
  }
}
