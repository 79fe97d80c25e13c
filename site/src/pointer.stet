// What the mouse or a finger is doing on the picture.
import shading { Vec2, vec2 }
import ./layout
import ./picture/portrait
import ./session
import ./viewpoint

// A limb can be picked from this many pixels away.
const slack: F32 = 26

var hovering_at: Vec2? = none

// The limb that a click would saw off. The tree moves under a pointer that's still, so this is
// live.
pub live hovered: Size? = if @hovering_at is some(at) { limb_at(at) } else { none }

fn place_of(event: PointerEvent) -> Vec2 { vec2(F32(event.x), F32(event.y)) }

fn limb_at(on_screen: Vec2) -> Size? {
  if session.is_felled { return none }
  if (on_screen - layout.lens_glass.center).length() < layout.lens_glass.radius { return none }
  camera = viewpoint.current()
  at = camera.to_world(on_screen)
  distances = portrait.boughs_of(session.standing, session.to_come, 0).map(it => it.distance_to(at))
  var nearest: Size? = none, least = slack * camera.pixel
  for which, distance in distances {
    if distance < least { (nearest, least) = (which, distance) }
  }

  nearest
}

pub fn move(event: PointerEvent) {
  @hovering_at = if event.touch { none } else { place_of(event) }
}

pub fn leave() { @hovering_at = none }

pub fn tap(event: PointerEvent) {
  if limb_at(place_of(event)) is some(which) { session.prune(which) }
}
