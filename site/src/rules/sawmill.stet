// Fits boards into a trunk. The trunk is ripped into upright lanes, each one board thick, and each
// lane is then cut across wherever that earns the most.
import ./board { Board, Slot, thickness }
import ./limb { Limb }
import ./tree { Tree }

// The width of the cut between two lanes.
const kerf = 6

// The lengths that the mill sells, in levels of the trunk.
const lengths: List<Size> = [12, 16, 20, 24]

pub spec fn are_apart(a: Slot, b: Slot) -> Bool {
  a.left + thickness <= b.left
    or b.left + thickness <= a.left
    or a.top <= b.bottom
    or b.top <= a.bottom
}

pub spec fn never_overlap(boards: [Board]) -> Bool {
  every later in 0..boards.size {
    every earlier in 0..later { are_apart(boards[earlier].slot, boards[later].slot) }
  }
}

pub fn saw(felled: Tree) -> List<Board> {
  claim never_overlap(result)
  claim every sawn in result { board.is_solid(sawn, felled.radii()) }
  claim every sawn in result { board.has_true_knots(sawn, felled.limbs) }

  radii = felled.radii()
  lanes_each_side = (radii.max() else 0) / thickness
  var boards = List<Board>()
  for lane in -lanes_each_side..lanes_each_side {
    boards.append(crosscut(lane * (thickness + kerf) + kerf / 2, radii, felled.limbs))
  }

  boards
}

pub fn value(boards: [Board]) -> Int { boards.sum(sawn => sawn.price()) }

// The boards of one lane, from the bottom up.
fn crosscut(left: Int, radii: [Size], limbs: [Limb]) -> List<Board> {
  claim never_overlap(result)
  claim every sawn in result { sawn.slot.left == left and board.is_solid(sawn, radii) }
  claim every sawn in result { board.has_true_knots(sawn, limbs) }

  plan = best_lengths(left, radii, limbs)
  var boards = List<Board>(), bottom = 0
  while plan.get(bottom) is some(length) {
    invariant never_overlap(boards) and every below in boards { below.slot.top <= bottom }

    if board.cut(Slot { left, bottom, top: bottom + length }, radii, limbs) is some(sawn) {
      boards.push(sawn)
    }

    bottom += max(length, 1)
  }

  boards
}

// For each level, the length of the board to begin there, or 0 if it pays to waste that level. This
// works down from the top, so it always knows the most that the rest of the lane can earn.
fn best_lengths(left: Int, radii: [Size], limbs: [Limb]) -> List<Size> {
  var plan: List<Size> = List.filled(radii.size, 0), earnings = List.filled(radii.size + 1, 0)
  for bottom in reverse 0..radii.size {
    earnings[bottom] = earnings[bottom + 1]
    for length in lengths {
      sawn = board.cut(Slot { left, bottom, top: bottom + length }, radii, limbs) else continue
      total = sawn.price() + earnings[bottom + length]
      if total >= earnings[bottom] { (plan[bottom], earnings[bottom]) = (length, total) }
    }
  }

  plan
}
