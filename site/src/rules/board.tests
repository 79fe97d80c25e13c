const round_trunk: List<Size> = List.filled(40, 300)

// A limb on the right, of radius 20, that leaves the pith at a height of 1000 and climbs at 45
// degrees. It lived to a reach of 100, and its stub ends at 120.
fn buried_limb() -> Limb {
  var branch = Limb(limb.Bud { height: 1000, side: :right })
  branch.wrap(400, 100)
  _ = branch.prune(1)
  branch.wrap(0, 300)
  branch
}

fn knots_of(left: Int, bottom: Size = 0, top: Size = 20) -> List<Knot> {
  board = cut(Slot { left, bottom, top }, round_trunk, [buried_limb()]) else panic("no board")
  board.knots
}

test "one limb gives a tight knot near the pith, a loose one further out, and none beyond" {
  expect knots_of(0) == [Knot { limb: 0, height: 1032, radius: 20, grip: :tight }]
  expect knots_of(36) == [Knot { limb: 0, height: 1068, radius: 20, grip: :tight }]
  expect knots_of(37) == [Knot { limb: 0, height: 1069, radius: 20, grip: :loose }]
  expect knots_of(119) == [Knot { limb: 0, height: 1119, radius: 20, grip: :loose }]
  expect knots_of(120) == []
}

test "a limb makes no knot on the other side of the pith, or above or below itself" {
  expect knots_of(-64) == []
  expect knots_of(0, top: 9) == []
  expect knots_of(20, top: 10) == []
  expect knots_of(0, bottom: 11) == []
}

test "a knot that a crosscut runs through counts against both boards" {
  expect knots_of(0, top: 10).size == 1
  expect knots_of(70, top: 11).size == 1
  expect knots_of(70, bottom: 11).size == 1
}

test "boards get narrower toward the bark, until there's none" {
  widths = [0, 116, -180, 176, 220, 300].map(left => {
    cut(Slot { left, bottom: 0, top: 20 }, round_trunk, [])?.width else 0
  })

  expect widths == [560, 480, 480, 360, 0, 0]
}

fn square_meter(grips: [Grip]) -> Board {
  knots = grips.map(grip => Knot { limb: 0, height: 500, radius: 20, grip })
  Board { slot: Slot { left: 0, bottom: 0, top: 20 }, width: 500, knots }
}

test "a board is graded and priced by its knots" {
  boards = [
    square_meter([]),
    square_meter([:tight, :tight]),
    square_meter([:tight, :loose]),
    square_meter([:loose, :loose]),
  ]
  expect boards.map(board => board.grade()) == [:clear, :sound, :rustic, :crate]
  expect boards.map(board => board.price()) == [144, 60, 24, 10]
}

test "a steep, thin limb that only clips a board's corner still makes a knot in it" {
  var steep = Limb(limb.Bud { height: 1160, side: :right, rise: 200 })
  steep.wrap(100, 300)
  sawn = cut(Slot { left: 0, bottom: 0, top: 12 }, round_trunk, [steep]) else panic("no board")
  expect sawn.knots == [Knot { limb: 0, height: 1200, radius: 10, grip: :tight }]
}

test "a thick limb makes a knot in a board that only its edge gets into" {
  // Its center line leaves the lane at a height of 1,064, and its radius is 40.
  var thick = Limb(limb.Bud { height: 1000, side: :right })
  thick.wrap(1600, 300)
  sawn = cut(Slot { left: 0, bottom: 11, top: 23 }, round_trunk, [thick]) else panic("no board")
  expect sawn.knots == [Knot { limb: 0, height: 1100, radius: 40, grip: :tight }]
}

test "a knot isn't loose in a board that its dead wood passes over" {
  // It's tight up to a height of 1,260, and the board ends at 1,200.
  var steep = Limb(limb.Bud { height: 1160, side: :left, rise: 200 })
  steep.wrap(100, 50)
  _ = steep.prune(1)
  steep.wrap(0, 300)
  grades = [(0, 12), (12, 24)].map(((bottom, top)) => {
    cut(Slot { left: -64, bottom, top }, round_trunk, [steep])?.grade()
  })

  expect grades == [:sound, :rustic]
}
