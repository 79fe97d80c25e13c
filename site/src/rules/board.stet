// One board: where it lies in the trunk, which knots it has, and what it's worth. The section shows
// a board edge on, so its width runs away from the viewer, and a limb passes through it face to
// face.
import ./limb { Bud, Collar, Grip, Limb }
import ./tree { level_height }

part proofs/board

pub const thickness = 64

const narrowest = 200
const widest = 560

// `rate` is the price of a square meter.
pub table Grade | title: Str | meaning: Str          | rate: Int {
  clear         | "Clear"    | "no knots"            | 120
  sound         | "Sound"    | "tight knots only"    | 50
  rustic        | "Rustic"   | "one loose knot"      | 20
  crate         | "Crate"    | "several loose knots" | 8
}

// A better grade always pays more.
claim Grade.clear.rate > Grade.sound.rate > Grade.rustic.rate > Grade.crate.rate > 0

// `limb` is its limb's place in the tree's list, and `height` is from the ground.
pub data Knot { limb: Size, height: Int, radius: Size, grip: Grip }

// `left` is the distance to the right of the pith, and is negative on the other side. The board
// takes up the levels `bottom..top`.
pub data Slot { left: Int, bottom: Size, top: Size }

pub data Board { slot: Slot, width: Size, knots: List<Knot> }

pub fn Slot.right(self) -> Int { @left + thickness }
pub fn Slot.length(self) -> Int { (@top - @bottom) * level_height }

pub fn Board.grade(self) -> Grade {
  claim (result == :clear) == @knots.is_empty()

  // A buyer who pays for a clear or a sound board never has a knot drop out of it.
  claim (result is :clear | :sound) == (every knot in @knots { knot.grip == :tight })

  // One loose knot makes a board Rustic, and any more make it Crate.
  claim (result == :rustic) == (@knots.count(knot => knot.grip == :loose) == 1)
  claim (result == :crate) == (@knots.count(knot => knot.grip == :loose) >= 2)

  match @knots.count(knot => knot.grip == :loose) {
    0 => if @knots.is_empty() { :clear } else { :sound }
    1 => :rustic
    else => :crate
  }
}

// A long board is worth a tenth more for each meter of its length.
pub fn Board.price(self) -> Int {
  length = @slot.length()
  (@width * length * @grade().rate * (10_000 + length)).ceil_div(10_000_000_000)
}

// Whether all four long edges of the board are inside a round trunk with these radii.
pub spec fn is_solid(board: Board, radii: [Size]) -> Bool {
  far = max(board.slot.left + thickness, -board.slot.left)
  board.slot.bottom < board.slot.top <= radii.size
    and every radius in radii[board.slot.bottom..board.slot.top] {
      4 * far * far + board.width * board.width <= 4 * radius * radius
    }
}

// Whether the millimeter of a collar that begins at this reach has any wood in the slot.
spec fn has_wood_at(reach: Int, collar: Collar, bud: Bud, slot: Slot) -> Bool {
  x = if bud.side == :right { reach } else { -reach - 1 }
  underside = bud.height + reach * bud.rise / 100 - collar.radius
  upper_side = bud.height + (reach + 1) * bud.rise / 100 + collar.radius
  slot.left <= x < slot.left + thickness
    and upper_side >= slot.bottom * level_height
    and underside < slot.top * level_height
}

spec fn has_wood_in(slot: Slot, collar: Collar, bud: Bud) -> Bool {
  opaque
  any reach in collar.from..collar.to { has_wood_at(reach, collar, bud, slot) }
}

spec fn enters(branch: Limb, slot: Slot) -> Bool {
  opaque
  any collar in branch.collars { has_wood_in(slot, collar, branch.bud) }
}

spec fn enters_loose(branch: Limb, slot: Slot) -> Bool {
  opaque
  any collar in branch.collars {
    collar.grip == :loose and has_wood_in(slot, collar, branch.bud)
  }
}

// Whether the board's knots name just the limbs that have wood in it, each once and from the ground
// up, call loose just those that have loose wood in it, and lie within its length.
pub spec fn has_true_knots(board: Board, limbs: [Limb]) -> Bool {
  (every knot in board.knots {
    knot.limb < limbs.size
      and enters(limbs[knot.limb], board.slot)
      and (knot.grip == :loose) == enters_loose(limbs[knot.limb], board.slot)
      and board.slot.bottom * level_height <= knot.height <= board.slot.top * level_height
  })
    and (every which, branch in limbs {
      if enters(branch, board.slot) {
        any knot in board.knots { knot.limb == which }
      }
    })
    and every at in 1..board.knots.size { board.knots[at - 1].limb < board.knots[at].limb }
}

// The widest board that a trunk yields from this slot, unless that's too narrow to sell.
pub fn cut(slot: Slot, radii: [Size], limbs: [Limb]) -> Board? {
  claim if result is some(board) { board.slot == slot and is_solid(board, radii) }
  claim if result is some(board) { has_true_knots(board, limbs) }

  // No slot that would hold a board is refused, and no board could be two millimeters wider.
  claim (result is none) == not is_solid(Board { slot, width: narrowest, knots: [] }, radii)
  claim if result is some(board) {
    narrowest <= board.width <= widest
      and (board.width == widest or not is_solid(Board { ..board, width: board.width + 2 }, radii))
  }

  if not (slot.bottom < slot.top <= radii.size) { return none }
  radius = try radii[slot.bottom..slot.top].min()
  far = max(slot.right(), -slot.left)
  if radius <= far { return none }
  width = min(2 * (radius * radius - far * far).isqrt(), widest)
  if width < narrowest { return none }
  Board { slot, width, knots: knots_in(slot, limbs) }
}

fn knots_in(slot: Slot, limbs: [Limb]) -> List<Knot> {
  proved require slot.bottom < slot.top
  claim has_true_knots(Board { slot, width: 0, knots: result }, limbs)

  var knots = List<Knot>()
  for at, branch in limbs {
    invariant has_true_knots(Board { slot, width: 0, knots }, limbs[..at])

    if knot_in(slot, branch, at) is some(knot) { knots.push(knot) }
  }

  knots
}

// The knot that a limb makes in a slot. It's loose if any of its wood there is.
fn knot_in(slot: Slot, branch: Limb, which: Size) -> Knot? {
  proved require slot.bottom < slot.top
  claim (result is not none) == enters(branch, slot)
  claim (result?.grip == :loose) == enters_loose(branch, slot)
  claim if result is some(knot) {
    knot.limb == which and slot.bottom * level_height <= knot.height <= slot.top * level_height
  }

  near = near_face(slot, branch.bud)
  far = near + thickness
  if far <= 0 or branch.buried() <= near { return none }
  inside = branch.collars.filter(it => it.from < far and it.to > near and clips(slot, it, branch))
  prove every collar in inside { has_wood_in(slot, collar, branch.bud) }
  prove every collar in inside { collar.grip == :tight or enters_loose(branch, slot) }
  (first, last) = (try inside.first(), try inside.last())
  middle = branch.height_at((max(first.from, near) + min(last.to, far)) / 2)
  Knot {
    limb: which,
    height: middle.clamp(slot.bottom * level_height, slot.top * level_height),
    radius: last.radius,
    grip: if inside.any(collar => collar.grip == :loose) { :loose } else { :tight },
  }
}

// The reach at which a limb from this bud would enter the slot's lane.
fn near_face(slot: Slot, bud: Bud) -> Int {
  if bud.side == :right { slot.left } else { -slot.right() }
}

// The limb climbs on its way through the lane, so a collar may only clip a corner of the slot.
fn clips(slot: Slot, collar: Collar, branch: Limb) -> Bool {
  proved require slot.bottom < slot.top
  claim result == has_wood_in(slot, collar, branch.bud)

  near = near_face(slot, branch.bud)
  (entry, exit) = (max(collar.from, near), min(collar.to, near + thickness))
  if entry >= exit { return false }
  if branch.height_at(exit) + collar.radius < slot.bottom * level_height { return false }
  if branch.height_at(entry) - collar.radius >= slot.top * level_height { return false }
  proof climbs_into(slot, collar, branch.bud, entry, exit)
  true
}

// A collar that starts below a slot's top, and ends above its bottom, is in it somewhere between.
proof fn climbs_into(slot: Slot, collar: Collar, bud: Bud, entry: Int, exit: Int) {
  require slot.bottom < slot.top and collar.from <= entry < exit <= collar.to
  require near_face(slot, bud) <= entry and exit <= near_face(slot, bud) + thickness
  require bud.height + exit * bud.rise / 100 + collar.radius >= slot.bottom * level_height
  require bud.height + entry * bud.rise / 100 - collar.radius < slot.top * level_height
  claim has_wood_in(slot, collar, bud)
  decreases exit - entry

  if not has_wood_at(entry, collar, bud, slot) { climbs_into(slot, collar, bud, entry + 1, exit) }
}
