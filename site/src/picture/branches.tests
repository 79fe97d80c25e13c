import ../rules/grower { Grower }
import ./camera { Camera }
import ./portrait
import ./season { Season }

// Whether the shader paints this limb at a place. Its twigs come first, and are left out, since
// they give way to other limbs.
pub fn is_painted(it: Bough, at: Vec2) -> Bool {
  camera = Camera { center: Vec2.zero(), pixel: 0.001, window: shading.vec2(1, 1) }
  scene = Scene { camera, season: Season.at(0), time: 0, pixel: 0.001 }
  sticks = sticks_of(it)
  sticks[max(sticks.size - sticks_per_limb, 0)..].any(stick => stick.color_at(at, scene).a > 0)
}

test "a limb can be picked across its whole width, however close the view" (
  grower: Grower,
  age: u8,
  time: u8,
) {
  for it in portrait.boughs_of(grower.springs()[40 - age % 35], 0, F32(time)) {
    if it.is_stub() { continue }
    for k in 0..sticks_per_limb {
      along = (F32(k) + 0.5) / sticks_per_limb
      for side in [-0.8, 0.0, 0.8] {
        at = it.point(along) + shading.vec2(0, it.girth(along) * F32(side))
        expect not is_painted(it, at) or it.distance_to(at) < 0.001
      }
    }
  }
}
