// Where the camera is. It backs away as the tree grows.
import shading { Vec2, exp, vec2 }
import ./picture/camera { Camera }
import ./picture/portrait
import ./session

// The page's controls cover this many pixels at the bottom of the window.
const controls_height: F32 = 120

// In a window that's narrower than this, the notes also cover some of the top.
const narrow_width: F32 = 800
const notes_height: F32 = 150

var window_size: Vec2 = vec2(1280, 800)

// The height in meters that the picture has room for.
pub var room: F32 = room_needed()

fn room_needed() -> F32 {
  portrait.height_of(session.standing, session.to_come) * 1.13 + 0.45
}

pub fn resize(size: Vec2) { @window_size = size.max(vec2(200, 320)) }

pub fn follow_tree(seconds: F32) { @room += (room_needed() - @room) * (1 - exp(-seconds * 5)) }

pub fn current() -> Camera {
  covered = controls_height + (if @window_size.x < narrow_width { notes_height } else { 0 })
  pixel = @room / min(@window_size.y - covered, @window_size.x * 1.25)
  center = vec2(0, (@window_size.y / 2 - controls_height) * pixel)
  Camera { center, pixel, window: @window_size }
}
