import ../rules/grower { Grower, Spared }
import ../rules/sawmill
import ../rules/tree { Tree }
import ./camera { Camera }
import ./cutting_plan
import ./portrait { History }
import ./season { Season }

// Whether the shader paints wood, and not bark or air, at both top corners of every board.
fn has_wood_at_corners(felled: Tree) -> Bool {
  history = History.of(felled)
  grown = Rings(history.outlines, F32(felled.age()))
  boughs = portrait.boughs_of(felled, 0, 0).map(it => it.trimmed())
  buried = Knots { boughs: gpu.Buffer.of(boughs), profiles: gpu.Buffer.of(history.profiles) }
  camera = Camera { center: vec2(0, 0), pixel: 0.001, window: vec2(1, 1) }
  scene = Scene { camera, season: Season.at(0), time: 0, pixel: 0.001 }
  sawmill.saw(felled).all(sawn => {
    place = cutting_plan.place_in_section(sawn.slot)
    [vec2(-0.5, 0.5), vec2(0.5, 0.5)].all(corner => {
      color = color_at(place.center + place.size * corner, grown, buried, scene)
      color is some(it) and it.a == 1 and it.r > 0.18
    })
  })
}

test "every board's corners are drawn on wood" (grower: Grower, spared: Spared, age: u8) {
  expect has_wood_at_corners(grower.springs(spared: spared)[40 - age % 35])
}

// Here the smoothed rings alone would leave a corner outside the bark. The limbs swell them over
// it.
test "they are even under a steep step in the trunk" {
  var tended = Tree.wild(109, 6)
  while tended.age() < 40 {
    for which in 0..tended.limbs.size {
      if not (8 <= which < 14) { _ = tended.prune(which) }
    }

    tended.grow()
  }

  expect has_wood_at_corners(tended)
}
