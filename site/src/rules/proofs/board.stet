// What follows for any board that `has_true_knots`, as every sawn board does.
part of board

// Whether a limb is on the other side of the pith from a slot, or sprouts above it, or is a stub
// that ends short of it or below it.
pub spec fn stays_clear_of(branch: Limb, slot: Slot) -> Bool {
  near = if branch.bud.side == :right { slot.left } else { -slot.left - thickness }
  if near + thickness <= 0 { return true }
  if branch.bud.height - branch.radius() >= slot.top * level_height { return true }
  :stub(end) = branch.life else return false
  end <= near
    or branch.bud.height + end * branch.bud.rise / 100 + branch.radius()
      < slot.bottom * level_height
}

// What pruning is for: the wood beyond healed stubs is Clear. And a board is never worse than Sound
// for the living limbs that run through it.
pub proof fn pruning_pays(board: Board, limbs: [Limb]) {
  require has_true_knots(board, limbs)
  claim if every branch in limbs { stays_clear_of(branch, board.slot) } { board.grade() == :clear }
  claim if every branch in limbs { branch.life is :living or stays_clear_of(branch, board.slot) } {
    board.grade() is :clear | :sound
  }

  prove every branch in limbs {
    not stays_clear_of(branch, board.slot) or not enters(branch, board.slot)
  }
}

// Whether the line along the middle of a limb is inside the slot at this reach.
spec fn passes_through(branch: Limb, reach: Int, slot: Slot) -> Bool {
  x = if branch.bud.side == :right { reach } else { -reach }
  height = branch.bud.height + reach * branch.bud.rise / 100
  slot.left < x < slot.left + thickness
    and slot.bottom * level_height <= height < slot.top * level_height
}

// No buyer finds a knot that the grade left out. This goes by the middle of each limb, so it
// doesn't share a mistake with `has_wood_at`.
pub proof fn no_knot_is_hidden(board: Board, limbs: [Limb]) {
  require has_true_knots(board, limbs)
  claim every branch in limbs {
    every collar in branch.collars {
      every reach in collar.from..collar.to {
        if passes_through(branch, reach, board.slot) {
          any knot in board.knots { collar.grip == :tight or knot.grip == :loose }
        }
      }
    }
  }
}

// A grade goes by counting knots, and that's the same as counting limbs.
pub proof fn knots_count_limbs(board: Board, limbs: [Limb]) {
  require has_true_knots(board, limbs)
  claim board.knots.size == limbs.count(branch => enters(branch, board.slot))
  claim board.knots.count(knot => knot.grip == :loose)
    == limbs.count(branch => enters_loose(branch, board.slot))
  decreases limbs.size

  if limbs.size > 0 {
    has_top_knot = board.knots.last()?.limb == limbs.size - 1
    lower = board.knots[..board.knots.size - (if has_top_knot { 1 } else { 0 })]
    knots_count_limbs(Board { ..board, knots: lower }, limbs[..limbs.size - 1])
  }
}
