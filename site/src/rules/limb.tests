// A limb of radius 20 that's alive, and is buried to a reach of 30.
fn young_limb() -> Limb {
  var limb = Limb(Bud { height: 1000, side: :left })
  limb.leaf_out(1, 100, 100)
  limb.wrap(400, 30)
  limb
}

fn stretches(limb: Limb) -> List<(Int, Int, Grip)> {
  limb.collars.map(collar => (Int(collar.from), Int(collar.to), collar.grip))
}

test "a pruned limb leaves a tight knot, then a short loose one, and then clear wood" {
  var limb = young_limb()
  expect limb.prune(1)
  limb.wrap(0, 45)
  expect not limb.is_healed()
  limb.wrap(0, 60)
  limb.wrap(0, 75)
  expect limb.is_healed()
  expect stretches(limb) == [(0, 30, :tight), (30, 45, :loose), (45, 50, :loose)]
  expect not limb.prune(4)
  expect limb.pruned_in == 1
}

test "a shaded limb dies, hangs on for eleven years, and snaps to a long stub" {
  var limb = young_limb()
  limb.leaf_out(2, 24, 100)
  for year in 3..13 { limb.leaf_out(year, 100, 100) }
  expect limb.life == :dead(10) and limb.leaves == 0
  limb.leaf_out(13, 100, 100)
  expect limb.life == :stub(120)
  expect limb.sprouted_in == 1 and limb.died_in == 2 and limb.snapped_in == 13
}

test "shade and poor weather both cost leaves" {
  (light, weather, leaves) = each((100, 100, 128), (50, 100, 64), (100, 50, 64), (25, 100, 32))
  var limb = young_limb()
  limb.leaf_out(2, light, weather)
  expect limb.leaves == leaves
}
