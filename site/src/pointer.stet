// What the mouse or a finger is doing on the picture.
import shading { Vec2, vec2 }
import extra/gestures
import ./layout
import ./page/showroom
import ./picture/cutting_plan
import ./picture/lens
import ./picture/rack
import ./session
import ./viewpoint
import ./zoom

// A limb can be picked from this many pixels away.
const slack: F32 = 26

var pointers = gestures.Pointers()
var hovering_at: Vec2? = none

// The limb that a click would saw off. The tree moves under a pointer that's still, so this is
// live.
pub live hovered_limb: Size? = if @hovering_at is some(at) { limb_at(at) } else { none }
pub live hovered_board: Size? = if @hovering_at is some(at) { board_at(at) } else { none }

fn place_of(event: PointerEvent) -> Vec2 { vec2(F32(event.x), F32(event.y)) }

fn limb_at(on_screen: Vec2) -> Size? {
  if session.is_felled { return none }
  glass = layout.lens_glass
  if (on_screen - glass.center).length() < glass.radius * lens.rim_radius { return none }
  camera = viewpoint.current()
  at = camera.to_world(on_screen)

  // Where limbs cross, the later one is drawn in front.
  var nearest: Size? = none, least = slack * camera.pixel
  for which, it in session.boughs {
    distance = it.distance_to(at)
    if distance <= least { (nearest, least) = (which, distance) }
  }

  nearest
}

// A board can be picked on the wall, or by the place that it had in the trunk.
fn board_at(on_screen: Vec2) -> Size? {
  at = viewpoint.current().to_world(on_screen)
  for which in 0..showroom.hanging_count {
    slot = cutting_plan.place_in_section(session.boards[which].slot)
    place = showroom.shelving.places[which]
    if slot.depth_at(at) >= 0 or place.depth_at(at) >= -rack.gap { return which }
  }

  none
}

pub fn press(event: PointerEvent) {
  if event.button == 0 { @pointers.press(event) }
}

pub fn move(event: PointerEvent) {
  @hovering_at = if event.touch { none } else { place_of(event) }
  if @pointers.move(event) is some(motion) { zoom.follow(motion) }
}

pub fn lift(event: PointerEvent) {
  if @pointers.lift(event) { tap(place_of(event)) }
}

pub fn cancel(event: PointerEvent) { @pointers.cancel(event) }

pub fn leave() { @hovering_at = none }

pub fn turn_wheel(event: PointerEvent) {
  event.prevent_default()
  zoom.follow(gestures.wheel(event, always_zooms: true))
}

fn tap(at: Vec2) {
  if limb_at(at) is some(which) {
    session.prune(which)
  } else if session.is_felled and zoom.can_zoom_out {
    zoom.reset()
  } else if board_at(at) is some(which) {
    zoom.close_in_on(showroom.shelving.places[which], viewpoint.unzoomed())
  }
}
