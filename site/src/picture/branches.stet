// The outsides of the limbs, and their twigs. Each is a row of short, tapering sticks.
import gpu
import graphics { RenderPass }
import shading { Quad, Rgba, Vec2, mix, saturate, srgb }
import ./bough { Bough }
import ./grain
import ./paint { Scene }

const sticks_per_limb = 12
const weathered = srgb(0x9a948a)

data Stick { from: Vec2, to: Vec2, from_radius: F32, to_radius: F32, vitality: F32, opacity: F32 }

fn Stick.on(it: Bough, from: Vec2, to: Vec2, from_radius: F32, to_radius: F32) -> Stick {
  Stick { from, to, from_radius, to_radius, vitality: it.vitality, opacity: it.opacity }
}

pub fn draw(edit pass: RenderPass, scene: Scene, boughs: [Bough]) {
  pass.draw_quads(
    gpu.Buffer.of(boughs.flat_map(sticks_of)),
    :alpha,
    stick => Quad.stroke(stick.from, stick.to, stick.from_radius + 2 * scene.pixel),
    (pixel, stick) => stick.color_at(pixel.position_2d(), scene),
  )
}

// A stub has none, since all of it is cut open.
fn sticks_of(it: Bough) -> List<Stick> {
  var sticks = List<Stick>()
  if it.is_stub() { return sticks }
  for which in 0..bough.twig_count {
    (from, to) = it.twig(F32(which))
    radius = 0.003 + (to - from).length() * 0.014
    elbow = (from + to) / 2 - (to - from).perpendicular() * (it.side * 0.11)
    sticks.push(Stick.on(it, from, elbow, radius, radius * 0.6))
    sticks.push(Stick.on(it, elbow, to, radius * 0.6, 0.0015))
  }

  for k in reverse 0..sticks_per_limb {
    (near, far) = (F32(k) / sticks_per_limb, F32(k + 1) / sticks_per_limb)
    sticks.push(Stick.on(it, it.point(near), it.point(far), it.girth(near), it.girth(far)))
  }

  sticks.filter(stick => (stick.to - stick.from).length() > 0.001)
}

fn Stick.color_at(self, at: Vec2, scene: Scene) -> Rgba {
  span = @to - @from
  along = saturate((at - @from).dot(span) / span.length_squared())
  (offset, radius) = (at - @from - span * along, mix(@from_radius, @to_radius, along))
  light = saturate(0.55 + offset.y / radius * 0.5)
  living = grain.bark(shading.vec2(at.y, at.x), light)
  dead = weathered * (0.2 + light * 0.5 + living.r * 2)
  dead.mix(living, shading.smoothstep(0.75, 1, @vitality))
    .with_alpha(scene.coverage(radius - offset.length()) * @opacity)
}
