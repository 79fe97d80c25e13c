// What every shader needs to know of the frame, and a few formulas that they share.
import shading { Vec2, noise, saturate, vec2 }
import ./camera { Camera }
import ./season { Season }

// `time` is in seconds, and `pixel` is how much of the world one pixel of the canvas covers.
pub data Scene { camera: Camera, season: Season, time: F32, pixel: F32 }

// How much of a pixel a shape covers, if the pixel's middle is this far inside its edge.
pub fn Scene.coverage(self, depth: F32) -> F32 { saturate(depth / @pixel + 0.5) }

// A number from 0 to 1 that's always the same for a whole `item`, which has up to 16 such traits.
pub fn chance(item: F32, which: F32) -> F32 {
  shading.random((item * 16 + which).to_int_clamped(0, 16_000_000))
}

// Noise at three scales. The finer ones are turned, to hide the grid.
pub fn mottle(at: Vec2) -> F32 {
  noise(at) * 0.57
    + noise(at.rotate(vec2(1.7, 1.3))) * 0.29
    + noise(at.rotate(vec2(2.1, 4.4))) * 0.14
}

// The numbers below `count`, for drawing things that are wholly settled by their place in line.
pub fn numbers(count: Size) -> List<F32> { List.filled_by(count, k => F32(k)) }

pub data Rect { center: Vec2, size: Vec2 }

pub fn Rect.bottom(self) -> F32 { @center.y - @size.y / 2 }

// How far a place is inside the nearest edge, which is negative outside.
pub fn Rect.depth_at(self, at: Vec2) -> F32 {
  inside = @size / 2 - (at - @center).abs()
  min(inside.x, inside.y)
}
