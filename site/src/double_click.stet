// Tells the second half of a double click or tap, which wasn't aimed at what the first uncovered.
// Stet drops one only if it falls on a button, and the mouse has hardly moved.
import shading { Vec2, vec2 }

const longest_gap_ms = 500.0

// The two halves may be this many pixels apart.
const mouse_shake: F32 = 16
const finger_shake: F32 = 32

data Click { at: Vec2, time_ms: F64 }

var first: Click? = none

fn place_of(event: PointerEvent) -> Vec2 { vec2(F32(event.client_x), F32(event.client_y)) }

// Call this as a press ends, if it may uncover something.
pub fn begin(event: PointerEvent) {
  @first = Click { at: place_of(event), time_ms: event.time_stamp }
}

// Whether a press or a click is anything but such a second half.
pub fn is_aimed(event: PointerEvent) -> Bool {
  earlier = @first else return true
  shake = if event.touch or event.pen { finger_shake } else { mouse_shake }
  event.time_stamp - earlier.time_ms > longest_gap_ms
    or (place_of(event) - earlier.at).length() > shake
}

// A button can ask as it's clicked. On these, a press is judged as it begins and acted on later.
pub type Surface = picture | slider

// The surfaces whose latest press was a second half. Each may have a finger on it at once.
var pressed_unaimed = Set<Surface>()

pub fn judge_press(surface: Surface, event: PointerEvent) {
  if is_aimed(event) {
    @pressed_unaimed.swap_remove(surface)
  } else {
    @pressed_unaimed.add(surface)
  }
}

pub fn is_second_half_on(surface: Surface) -> Bool { @pressed_unaimed.has(surface) }
