// One board: where it lies in the trunk, which knots it has, and what it's worth. The section shows
// a board edge on, so its width runs away from the viewer, and a limb passes through it face to
// face.
import ./limb { Collar, Grip, Limb }
import ./tree { level_height }

pub const thickness = 64

const narrowest = 200
const widest = 560

// `rate` is the price of a square meter.
pub table Grade | title: Str | meaning: Str          | rate: Int {
  clear         | "Clear"    | "no knots"            | 120
  sound         | "Sound"    | "tight knots only"    | 50
  rustic        | "Rustic"   | "one loose knot"      | 20
  crate         | "Crate"    | "several loose knots" | 8
}

// A better grade always pays more.
claim Grade.clear.rate > Grade.sound.rate > Grade.rustic.rate > Grade.crate.rate > 0

// `height` is from the ground.
pub data Knot { height: Int, radius: Size, grip: Grip }

// `left` is the distance to the right of the pith, and is negative on the other side. The board
// takes up the levels `bottom..top`.
pub data Slot { left: Int, bottom: Size, top: Size }

pub data Board { slot: Slot, width: Size, knots: List<Knot> }

pub fn Slot.right(self) -> Int { @left + thickness }
pub fn Slot.length(self) -> Int { (@top - @bottom) * level_height }

pub fn Board.grade(self) -> Grade {
  claim (result == :clear) == @knots.is_empty()

  // A buyer who pays for a clear or a sound board never has a knot drop out of it.
  claim (result is :clear | :sound) == (every knot in @knots { knot.grip == :tight })

  // One loose knot makes a board Rustic, and any more make it Crate.
  claim (result == :rustic) == (@knots.count(knot => knot.grip == :loose) == 1)
  claim (result == :crate) == (@knots.count(knot => knot.grip == :loose) >= 2)

  match @knots.count(knot => knot.grip == :loose) {
    0 => if @knots.is_empty() { :clear } else { :sound }
    1 => :rustic
    else => :crate
  }
}

// A long board is worth a tenth more for each meter of its length.
pub fn Board.price(self) -> Int {
  length = @slot.length()
  (@width * length * @grade().rate * (10_000 + length)).ceil_div(10_000_000_000)
}

// Whether all four long edges of the board are inside a round trunk with these radii.
pub spec fn is_solid(board: Board, radii: [Size]) -> Bool {
  far = max(board.slot.left + thickness, -board.slot.left)
  board.slot.bottom < board.slot.top <= radii.size
    and every radius in radii[board.slot.bottom..board.slot.top] {
      4 * far * far + board.width * board.width <= 4 * radius * radius
    }
}

// Whether the line along the middle of a limb is inside the slot at this reach.
spec fn passes_through(branch: Limb, reach: Int, slot: Slot) -> Bool {
  x = if branch.bud.side == :right { reach } else { -reach }
  height = branch.bud.height + reach * branch.bud.rise / 100
  slot.left < x < slot.left + thickness
    and slot.bottom * level_height <= height < slot.top * level_height
}

// Whether the board has a knot if a limb runs through it, and a loose one if that wood is loose.
pub spec fn hides_no_knot(board: Board, limbs: [Limb]) -> Bool {
  every branch in limbs {
    every collar in branch.collars {
      every reach in collar.from..collar.to {
        if passes_through(branch, reach, board.slot) {
          any knot in board.knots { collar.grip == :tight or knot.grip == :loose }
        }
      }
    }
  }
}

// The widest board that a trunk yields from this slot, unless that's too narrow to sell.
pub fn cut(slot: Slot, radii: [Size], limbs: [Limb]) -> Board? {
  claim if result is some(board) { board.slot == slot and is_solid(board, radii) }
  claim if result is some(board) { hides_no_knot(board, limbs) }

  if not (slot.bottom < slot.top <= radii.size) { return none }
  radius = try radii[slot.bottom..slot.top].min()
  far = max(slot.right(), -slot.left)
  if radius <= far { return none }
  width = min(2 * (radius * radius - far * far).isqrt(), widest)
  if width < narrowest { return none }
  Board { slot, width, knots: limbs.filter_map(branch => knot_in(slot, branch)) }
}

// The knot that a limb makes in a slot. It's loose if any part of it is.
fn knot_in(slot: Slot, branch: Limb) -> Knot? {
  claim every collar in branch.collars {
    every reach in collar.from..collar.to {
      if passes_through(branch, reach, slot) {
        result is some(knot) and (collar.grip == :tight or knot.grip == :loose)
      }
    }
  }

  near = if branch.bud.side == :right { slot.left } else { -slot.right() }
  crossed = branch.collars.filter(collar => collar.from < near + thickness and collar.to > near)
  entry = max(near, 0)
  exit = min(try crossed.map(collar => collar.to).max(), near + thickness)
  (middle, radius) = (branch.height_at((entry + exit) / 2), try crossed.last()?.radius)

  // The limb climbs on its way through, so it may only clip a corner.
  (bottom, top) = (slot.bottom * level_height, slot.top * level_height)
  if max(middle + radius, branch.height_at(exit)) < bottom { return none }
  if min(middle - radius, branch.height_at(entry)) >= top { return none }
  is_loose = crossed.any(collar => collar.grip == :loose)
  Knot {
    height: max(bottom, min(middle, top)),
    radius,
    grip: if is_loose { :loose } else { :tight },
  }
}
