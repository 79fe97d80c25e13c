// A hand lens, which shows one knot close up.
import gpu
import graphics { RenderPass, Texture }
import shading { Quad, Rgb, Rgba, Vec2, abs, smoothstep, srgb, vec2 }
import ./camera { Camera }
import ./paint { Scene }

const dark_brass = srgb(0x5c3e18)
const bright_brass = srgb(0xf0d088)

// The outer edge of the rim, where the glass has a radius of 1.
pub const rim_radius: F32 = 1.052

pub data Circle { center: Vec2, radius: F32 }

// The camera that sees just this part of the world, in a square of `size` pixels.
pub fn close_up(seen: Circle, size: F32) -> Camera {
  Camera { center: seen.center, pixel: 2 * seen.radius / size, window: vec2(size, size) }
}

// `magnified` is a picture of `seen`. The `glass` that shows it is measured in the page's pixels.
pub fn draw(edit pass: RenderPass, scene: Scene, seen: Circle, glass: Circle, magnified: Texture) {
  pass.draw_quads(
    gpu.Buffer.of([seen]),
    :alpha,
    ring => Quad.square(ring.center, ring.radius * 1.2),
    (pixel, ring) => {
      off_ring = abs((pixel.position_2d() - ring.center).length() - ring.radius)
      shading.white.with_alpha(scene.coverage(scene.camera.pixel * 0.7 - off_ring) * 0.75)
    },
  )

  (center, radius) = (scene.camera.to_world(glass.center), glass.radius * scene.camera.pixel)
  pass.draw_quads(
    gpu.Buffer.of([Quad.square(center, radius * 1.25)]),
    :alpha,
    quad => quad,
    (pixel, _) => {
      at = (pixel.position_2d() - center) / radius
      bulged = at * (0.94 + at.length_squared().powi(3) * 0.06)
      framed(magnified.sample(bulged * vec2(0.5, -0.5) + 0.5).rgb(), at, scene.pixel / radius)
    },
  )
}

// Puts a brass rim and a shadow around the glass, whose radius is 1.
fn framed(picture: Rgb, at: Vec2, pixel: F32) -> Rgba {
  distance = at.length()
  roundness = smoothstep(0.034, 0, abs(distance - 1.026))
  rim = dark_brass.mix(bright_brass, roundness * (0.35 + (at.y - at.x).powi(2) * 0.3))
  color = (picture * (1 - smoothstep(0.8, 1.05, distance) * 0.35)).mix(
    rim,
    smoothstep(-pixel, pixel, distance - 1),
  )
  solid = smoothstep(pixel, -pixel, distance - rim_radius)
  shadow = smoothstep(1.17, 0.98, (at + vec2(0, 0.04)).length()) * 0.4
  (color * solid).with_alpha(max(solid, shadow))
}
