// The part of the world that's in view. Its units are meters, with y running up from the ground.
import shading { Camera2d, Vec2, vec2 }

// `pixel` is how much of the world one pixel of the page covers, and `window` is in those pixels.
pub data Camera { center: Vec2, pixel: F32, window: Vec2 }
pub Camera is vector

pub fn Camera.to_world(self, on_screen: Vec2) -> Vec2 {
  @center + (on_screen - @window / 2) * vec2(@pixel, -@pixel)
}

pub fn Camera.to_screen(self, at: Vec2) -> Vec2 {
  (at - @center) / vec2(@pixel, -@pixel) + @window / 2
}

pub fn Camera.for_gpu(self) -> Camera2d {
  Camera2d { top_left: @to_world(Vec2.zero()), size: @window * vec2(@pixel, -@pixel) }
}

test "up in the world is up on the screen" {
  camera = Camera { center: vec2(1, 2), pixel: 0.5, window: vec2(8, 4) }
  expect camera.to_world(vec2(0, 0)) == vec2(-1, 3)
  expect camera.to_screen(vec2(3, 1)) == vec2(8, 4)
}
