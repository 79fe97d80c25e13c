// What the mouse, a finger or the keys are doing on the picture.
import shading { Vec2, vec2 }
import extra/gestures
import ./double_click
import ./layout
import ./page/inspector
import ./page/showroom
import ./picture/cutting_plan
import ./picture/lens
import ./picture/rack
import ./session
import ./viewpoint
import ./zoom

// A limb can be picked from this many pixels away.
const slack: F32 = 26

// The keys choose a limb by its number, or a board once the tree is felled.
type Aim = nowhere | at(Vec2) | chosen(Size)

var pointers = gestures.Pointers()
var aim = Aim.nowhere

// The limb that a click would saw off. The tree moves under a pointer that's still, so this is
// live.
pub live hovered_limb: Size? = match @aim {
  :at(place) => limb_at(place)
  :chosen(which) if not session.is_felled and which < session.standing.limbs.size => which
  else => none
}

pub live hovered_board: Size? = match @aim {
  :at(place) => board_at(place)
  :chosen(which) if which < showroom.hanging_count => which
  else => none
}

fn place_of(event: PointerEvent) -> Vec2 { vec2(F32(event.x), F32(event.y)) }

fn limb_at(on_screen: Vec2) -> Size? {
  if session.is_felled { return none }
  glass = layout.lens_glass
  if (on_screen - glass.center).length() < glass.radius * lens.rim_radius { return none }
  camera = viewpoint.current()
  at = camera.to_world(on_screen)

  // Where limbs cross, the later one is drawn in front.
  var nearest: Size? = none, least = slack * camera.pixel
  for which, it in session.boughs {
    distance = it.distance_to(at)
    if distance <= least { (nearest, least) = (which, distance) }
  }

  nearest
}

// A board can be picked on the wall, or by the place that it had in the trunk.
fn board_at(on_screen: Vec2) -> Size? {
  at = viewpoint.current().to_world(on_screen)
  for which in 0..showroom.hanging_count {
    slot = cutting_plan.place_in_section(session.boards[which].slot)

    // A narrow board is easier to hit if it takes in all the width that its tag has.
    var place = copy showroom.shelving.places[which]
    place.size.x = showroom.shelving.tag_rooms[which].size.x - rack.gap * 2
    if slot.depth_at(at) >= 0 or place.depth_at(at) >= -rack.gap { return which }
  }

  none
}

pub fn press(event: PointerEvent) {
  if event.button != 0 { return }
  @pointers.press(event)
  double_click.judge_press(:picture, event)
}

pub fn move(event: PointerEvent) {
  @aim = if event.touch { :nowhere } else { :at(place_of(event)) }
  if @pointers.move(event) is some(motion) { zoom.follow(motion) }
}

pub fn lift(event: PointerEvent) {
  at = place_of(event)

  // The second half of a double click can still drag the picture, but it isn't a tap.
  if not @pointers.lift(event) or double_click.is_second_half_on(:picture) { return }
  if tap(limb_at(at), board_at(at)) { double_click.begin(event) }
}

pub fn cancel(event: PointerEvent) { @pointers.cancel(event) }

pub fn leave() { @aim = :nowhere }

pub fn turn_wheel(event: PointerEvent) {
  event.prevent_default()
  zoom.follow(gestures.wheel(event, always_zooms: true))
}

pub fn press_key(event: KeyEvent) {
  motion = gestures.key(event, layout.window_size.x, layout.window_size.y) else return
  event.prevent_default()
  zoom.follow(motion)
}

// Aims at a later limb or board, or an earlier one. The first press takes the limb that the lens
// shows, or the first board.
pub fn choose(step: Int) {
  (current, first, count) = if session.is_felled {
    (@hovered_board, 0, showroom.hanging_count)
  } else {
    (@hovered_limb, session.last_touched, session.standing.limbs.size)
  }

  wanted = if current is some(which) { which + step } else { first }
  if count > 0 { @aim = :chosen(wanted.clamp(0, count - 1)) }
}

pub fn forget_choice() {
  if @aim is :chosen(_) { @aim = :nowhere }
}

pub fn tap_choice() { _ = tap(@hovered_limb, @hovered_board) }

// Returns whether the picture changed.
fn tap(on_limb: Size?, on_board: Size?) -> Bool {
  if on_limb is some(which) {
    can_be_sawn = session.standing.limbs[which].can_be_sawn()
    session.prune(which)
    return can_be_sawn
  }

  if session.is_felled and zoom.can_zoom_out {
    zoom.reset()
  } else {
    inspector.close_in_on(on_board else return false)
  }

  true
}
