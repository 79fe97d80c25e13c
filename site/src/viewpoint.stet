// Where the camera is. It backs away as the tree grows, and follows it to the sawmill.
import shading { exp, vec2 }
import ./calendar
import ./layout
import ./picture/camera { Camera }
import ./picture/paint { Rect }
import ./picture/portrait
import ./picture/rings { meters, widening }
import ./session
import ./zoom

// The height in meters that the picture has room for.
pub var room: F32 = room_needed()

// This goes from 0 in the meadow to 1 in the sawmill.
var journey: F32 = if session.is_felled { 1 } else { 0 }
pub live indoors = shading.smoothstep(0, 1, @journey)

fn room_needed() -> F32 {
  portrait.height_of(session.standing, calendar.to_come) * 1.13 + 0.45
}

pub fn follow_tree(seconds: F32) {
  @room += (room_needed() - @room) * (1 - exp(-seconds * 5))
  has_crown_fallen = session.seconds_since_felling > 1
  @journey = shading.saturate(@journey + seconds * (if has_crown_fallen { 0.7 } else { -2 }))
}

pub fn current() -> Camera { zoom.apply(unzoomed()) }

pub fn unzoomed() -> Camera { in_meadow() * (1 - @indoors) + @in_sawmill * @indoors }

fn in_meadow() -> Camera {
  pixel = @room / min(layout.free_size.y, layout.window_size.x * 1.25)
  center = (layout.window_size / 2 - vec2(layout.tree_x, layout.controls_height)) * pixel
  Camera { center, pixel, window: layout.window_size }
}

// How far the felled trunk and the space around it reach from the pith.
live trunk_room = meters(session.standing.radii()[0]) * widening + 0.35

// The trunk stands at the left of the free part of the window.
pub live in_sawmill = {
  height = max(meters(session.standing.height), 4) + 0.3
  pixel = max(height / layout.free_size.y, @trunk_room * 6 / layout.free_size.x)
  origin = vec2(layout.free_corner.x + @trunk_room / pixel, layout.controls_height)
  Camera { center: (layout.window_size / 2 - origin) * pixel, pixel, window: layout.window_size }
}

// The part of the sawmill's wall that's in view beside the trunk.
pub live free_wall = {
  size = layout.free_size * @in_sawmill.pixel - vec2(@trunk_room * 2 + 0.3, 0)
  Rect { center: vec2(@trunk_room, -0.25) + size / 2, size }
}
