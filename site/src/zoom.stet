// How far the viewer has zoomed in and moved about, on top of wherever the camera would be.
import shading { Vec2, vec2 }
import extra/gestures { Motion, Placement }
import ./layout
import ./picture/camera { Camera }
import ./picture/paint { Rect }

const closest = 10.0

var asked_for = Placement {}

// The picture always covers the window, whatever its size, so it can't be lost.
live wanted = {
  slack = layout.window_size.to_f64() * (@asked_for.scale - 1.0)
  (x, y) = (@asked_for.x.clamp(-slack.x, 0.0), @asked_for.y.clamp(-slack.y, 0.0))
  Placement { ..@asked_for, x, y }
}

// This glides after `wanted`.
var shown = Placement {}

pub live can_zoom_in = @wanted.scale < closest
pub live can_zoom_out = @wanted.scale > 1.0

pub fn reset() { @asked_for = Placement {} }

pub fn follow(motion: Motion) {
  @asked_for = @wanted
  @asked_for.follow(motion, min_scale: 1.0, max_scale: closest)
  if motion.pointer_count > 0 { @shown = @wanted }
}

pub fn scale_by(scale: F64) {
  middle = layout.window_size.to_f64() / 2.0
  follow(Motion { x: middle.x, y: middle.y, scale })
}

// Fills the close view with this part of the world.
pub fn close_in_on(place: Rect, unzoomed: Camera) {
  room = layout.close_view.size * unzoomed.pixel * 0.9 / place.size
  scale = min(room.x, room.y).clamp(1.1, closest)
  corner = layout.close_view.center - unzoomed.to_screen(place.center) * scale
  @asked_for = Placement { x: corner.x, y: corner.y, scale }
}

pub fn glide(seconds: F32) {
  step = F64(1 - shading.exp(-seconds * 8))
  @shown.x += (@wanted.x - @shown.x) * step
  @shown.y += (@wanted.y - @shown.y) * step
  @shown.scale += (@wanted.scale - @shown.scale) * step
}

pub fn apply(unzoomed: Camera) -> Camera {
  (x, y) = @shown.point_under(unzoomed.window.x / 2, unzoomed.window.y / 2)
  center = unzoomed.to_world(vec2(F32(x), F32(y)))
  Camera { ..unzoomed, center, pixel: unzoomed.pixel / F32(@shown.scale) }
}
