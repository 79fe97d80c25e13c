// The trunk, cut open down the pith.
import gpu
import graphics { RenderPass }
import shading { Quad, Rgba, Vec2, abs, exp, noise, smoothstep, srgb, vec2 }
import ./grain
import ./knots { Knots }
import ./paint { Scene }
import ./rings { Rings, widening }

const pith = srgb(0x7a4424)
const cambium = srgb(0xb4c060)
const ground_shadow = srgb(0x464420)
const below_ground: F32 = 0.12

pub fn draw(edit pass: RenderPass, scene: Scene, grown: Rings, buried: Knots, size: Vec2) {
  outline = Quad.rectangle(vec2(0, size.y / 2), size + vec2(1.2, 2 * below_ground), 0)
  pass.draw_quads(
    gpu.Buffer.of([outline]),
    :alpha,
    quad => quad,
    (pixel, _) => color_at(pixel.position_2d(), grown, buried, scene),
  )
}

// How far out this place would be in a perfectly regular trunk. Real grain wanders a little, and
// splays out toward the roots.
fn straightened(at: Vec2) -> F32 {
  wander = (noise(at * vec2(2.2, 1.5) + 9) - 0.5) * 0.045 + (noise(at * vec2(9, 6)) - 0.5) * 0.009
  (abs(at.x) + wander * min(abs(at.x) * 4, 1)) / (1 + 0.14 * exp(-max(at.y, 0) * 9))
}

fn color_at(at: Vec2, grown: Rings, buried: Knots, scene: Scene) -> Rgba? {
  surface = grown.radius(at.y) * widening
  bark_thickness = 0.012 + max(surface, 0) * 0.04
  if abs(at.x) > surface * 1.7 + 0.25 { return none }
  reach = max(straightened(at) - buried.swelling(at), abs(at.x) * 0.3)
  roughness = (noise(vec2(at.x, at.y * 22)) - 0.5) * bark_thickness * 0.4
  coverage = scene.coverage(surface + bark_thickness + roughness - reach)
  if coverage == 0 { return none }

  growth = grown.growth_at(reach / widening, at.y)
  blur = scene.pixel / (growth.spacing * widening)
  wood = grain.wood(growth.year, grown.age, blur) * grain.fibers(vec2(reach, at.y), scene.pixel)
  bark = grain.bark(at, smoothstep(bark_thickness * 1.3, 0, reach - surface))
  wood
    .mix(pith, scene.coverage(0.003 + noise(vec2(0, at.y * 14)) * 0.004 - abs(at.x)) * 0.7)
    .mix(cambium, scene.coverage(reach - surface + 0.005) * 0.7)
    .mix(bark, scene.coverage(reach - surface))
    .mix(ground_shadow, smoothstep(0.07, -0.05, at.y))
    .with_alpha(coverage * smoothstep(-below_ground, -0.02, at.y))
}
