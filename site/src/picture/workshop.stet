// The inside of the sawmill: a painted wall under a lamp, and a floor that's strewn with sawdust.
import gpu
import graphics { RenderPass }
import shading { Rgb, Vec2, abs, exp, floor, fract, noise, smoothstep, srgb, vec2 }
import ./paint { Rect, Scene, mottle }

const wall_paint = srgb(0x243a3a)
const floorboards = srgb(0x382a20)
const dust = srgb(0xb08c58)
const lamplight = srgb(0xffe8c4)

pub fn draw(edit pass: RenderPass, scene: Scene, opacity: F32) {
  pass.fill_with_alpha(:alpha, pixel => {
    at = pixel.position_2d()
    light = 0.4 + exp(-(pixel.uv - vec2(0.6, 0.3)).length_squared() * 3.5) * 1.2
    (ground(at).mix(wall(at), scene.coverage(at.y)) * lamplight * light).with_alpha(opacity)
  })
}

pub fn draw_shelves(edit pass: RenderPass, shelves: [Rect], opacity: F32) {
  pass.draw_quads(
    gpu.Buffer.of(shelves),
    :alpha,
    shelf => shading.Quad.rectangle(shelf.center, shelf.size, 0),
    (pixel, _) => (floorboards * (0.5 + pixel.uv.y * 1.6)).with_alpha(opacity),
  )
}

fn wall(at: Vec2) -> Rgb {
  course = at.y * 1.5
  brushed = noise(vec2(at.x * 0.7 + floor(course) * 17, at.y * 30)) * 0.2
    + noise(vec2(floor(course) * 3, 0)) * 0.25
  seam = smoothstep(0.47, 0.5, abs(fract(course) - 0.5))
  wall_paint * (0.8 + brushed) * (1 - seam * 0.45)
}

fn ground(at: Vec2) -> Rgb {
  heap = exp(-(at * vec2(0.5, 2.2)).length_squared())
  strewn = smoothstep(0.62, 0.9, mottle(at * vec2(14, 36)) + heap * 0.4 - 0.08)
  floorboards.mix(dust, strewn * 0.7) * (0.55 + smoothstep(0, -0.3, at.y) * 0.45)
}
