import ../rules/limb { Bud }
import ../rules/tree { Tree }
import ./camera { Camera }
import ./season { Season }

// A level stub on the right, a meter up and 40 mm in radius. It's tight to a reach of 100 mm and
// ends at 130 mm, which are drawn at 0.25 and 0.325.
fn buried_stub() -> (Knots, Bough) {
  var branch = Limb(Bud { height: 1000, side: :right, rise: 0 })
  branch.wrap(1600, 100)
  _ = branch.prune(1)
  branch.wrap(0, 400)
  stub = Bough.of(branch, 0, 0, 0)
  (Knots { boughs: gpu.Buffer.of([stub]), profiles: gpu.Buffer.of(profile(branch)) }, stub)
}

test "the grain bends around a stub, and straightens beyond it" {
  (buried, _) = buried_stub()
  expect buried.swelling(vec2(0.2, 1.05)) > buried.swelling(vec2(0.2, 1.2)) > 0
  expect buried.swelling(vec2(0.35, 1)) > buried.swelling(vec2(0.7, 1)) > 0
  expect buried.swelling(vec2(-0.2, 1.05)) == 0
}

test "a knot is warm where it's tight, dark where it's loose, and stops where it was sawn" {
  (buried, stub) = buried_stub()
  camera = Camera { center: vec2(0, 0), pixel: 0.001, window: vec2(1, 1) }
  scene = Scene { camera, season: Season.at(0), time: 0, pixel: 0.001 }
  tight = buried.color_at(vec2(0.22, 1), stub, scene) else panic("no tight part")
  loose = buried.color_at(vec2(0.28, 1), stub, scene) else panic("no loose part")
  expect tight.r > loose.r * 2
  expect buried.color_at(vec2(0.33, 1), stub, scene) is none
  expect buried.color_at(vec2(0.28, 1.05), stub, scene) is none
}

test "a snapped stub can be picked across its whole width, right out to its end" {
  grown = Tree.wild(1, each(21, 31, 39))
  camera = Camera { center: vec2(0, 0), pixel: 0.001, window: vec2(1, 1) }
  scene = Scene { camera, season: Season.at(0), time: 0, pixel: 0.001 }
  var tried = 0
  for branch in grown.limbs.filter(it => it.snapped_in is not none and it.can_be_sawn()) {
    stub = Bough.of(branch, 0, 0, 0)
    drawn = Knots { boughs: gpu.Buffer.of([stub]), profiles: gpu.Buffer.of(profile(branch)) }
    for tenths in 0..=10 {
      for side in [-0.8, 0.0, 0.8] {
        at = stub.point(F32(tenths) / 10) + vec2(0, stub.radius * F32(side))
        if drawn.color_at(at, stub, scene) is none { continue }
        expect stub.distance_to(at) < 0.001
        tried += 1
      }
    }
  }

  expect tried > 20
}
