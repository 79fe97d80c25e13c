// Where the camera is. It backs away as the tree grows.
import shading { exp, vec2 }
import ./layout
import ./picture/camera { Camera }
import ./picture/portrait
import ./session

// The height in meters that the picture has room for.
pub var room: F32 = room_needed()

fn room_needed() -> F32 {
  portrait.height_of(session.standing, session.to_come) * 1.13 + 0.45
}

pub fn follow_tree(seconds: F32) { @room += (room_needed() - @room) * (1 - exp(-seconds * 5)) }

pub fn current() -> Camera {
  pixel = @room / min(layout.free_size.y, layout.window_size.x * 1.25)
  center = vec2(0, (layout.window_size.y / 2 - layout.controls_height) * pixel)
  Camera { center, pixel, window: layout.window_size }
}
