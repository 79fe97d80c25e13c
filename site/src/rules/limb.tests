// A limb of radius 20 that's alive, and is buried to a reach of 30.
fn young_limb() -> Limb {
  var limb = Limb(Bud { height: 1000, side: :left })
  limb.leaf_out(1, 100, 100)
  limb.wrap(400, 30)
  limb
}

fn stretches(limb: Limb) -> List<(Int, Int, Grip)> {
  limb.collars.map(collar => (Int(collar.from), Int(collar.to), collar.grip))
}

test "a pruned limb leaves a tight knot, then a short loose one, and then clear wood" {
  var limb = young_limb()
  expect limb.prune(1)
  limb.wrap(0, 45)
  expect not limb.is_healed()
  limb.wrap(0, 60)
  limb.wrap(0, 75)
  expect limb.is_healed()
  expect stretches(limb) == [(0, 30, :tight), (30, 45, :loose), (45, 50, :loose)]
  expect not limb.prune(4)
  expect limb.pruned_in == 1
}

test "a shaded limb dies, hangs on for eleven years, and snaps to a long stub" {
  var limb = young_limb()
  limb.leaf_out(2, 24, 100)
  for year in 3..13 { limb.leaf_out(year, 100, 100) }
  expect limb.life == :dead(10) and limb.leaves == 0
  limb.leaf_out(13, 100, 100)
  expect limb.life == :stub(120)
  expect limb.sprouted_in == 1 and limb.died_in == 2 and limb.snapped_in == 13
}

// The young limb, which has snapped in year 13 to a stub that ends at 120.
fn snapped_limb() -> Limb {
  var limb = young_limb()
  for year in 2..=13 { limb.leaf_out(year, 0, 100) }
  limb
}

test "a snapped stub is sawn back to the usual short one, once, and keeps its dates" {
  var limb = snapped_limb()
  limb.wrap(0, 45)
  expect limb.prune(14) and limb.life == :stub(65)
  expect limb.died_in == 2 and limb.snapped_in == 13 and limb.pruned_in == 14
  expect not limb.prune(15) and limb.pruned_in == 14
  limb.wrap(0, 200)
  expect stretches(limb) == [(0, 30, :tight), (30, 45, :loose), (45, 65, :loose)]
}

test "a snapped stub can be sawn until less of it stands out than the saw would leave" {
  (bark, end, is_sawn) = each(
    (99, 119, true),
    (100, 120, true),
    (101, 120, false),
    (119, 120, false),
    (120, 120, false),
    (200, 120, false),
  )

  var limb = snapped_limb()
  limb.wrap(0, bark)
  expect limb.prune(20) == is_sawn and limb.life == :stub(end)
  expect (limb.pruned_in is not none) == is_sawn
}

test "shade and poor weather both cost leaves" {
  (light, weather, leaves) = each((100, 100, 128), (50, 100, 64), (100, 50, 64), (25, 100, 32))
  var limb = young_limb()
  limb.leaf_out(2, light, weather)
  expect limb.leaves == leaves
}
