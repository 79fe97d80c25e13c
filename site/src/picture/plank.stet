// A sawn board. It leaves the section edge on, and turns to show its face. That face is a slice
// through the same rings as the section's, a little off the pith, which is what draws its flames.
import gpu
import graphics { Fragment, RenderPass }
import shading { Quad, Rgb, Rgba, Vec2, abs, cos, exp, mix, noise, sin, smoothstep, srgb, vec2 }
import ../rules/board { Board }
import ./cutting_plan
import ./face_knot { FaceKnot }
import ./grain
import ./paint { Rect, Scene }
import ./rings { Rings, meters, widening }

// In seconds.
pub const flight_time: F32 = 1.2

const fresh_sawn = srgb(0xecdcc0)
const oil = srgb(0xf2e0cc)

// As `flown` goes from 0 to 1, the board goes from its `slot` in the section to its `place` on the
// wall. `oiled` is how far down it the rag has got. Its knots are `first_knot..end_knot` of a list
// that all the boards share.
pub data Plank {
  slot: Rect,
  place: Rect,
  width: F32,
  flown: F32,
  oiled: F32,
  first_knot: u32,
  end_knot: u32,
}

pub type Planks { planks: List<Plank> = [], knots: List<FaceKnot> = [] }

pub fn Planks.new() -> Planks { Planks {} }

// Adds a board that left the trunk this many seconds ago.
pub fn Planks.add(edit self, sawn: Board, place: Rect, seconds: F32) {
  first_knot = u32(@knots.size)
  @knots.extend(sawn.knots.map(knot => FaceKnot.of(knot, meters(sawn.width))))
  @planks.push(Plank {
    slot: cutting_plan.place_in_section(sawn.slot),
    place,
    width: meters(sawn.width),
    flown: smoothstep(0, flight_time, seconds),
    oiled: smoothstep(1.6, 3, seconds),
    first_knot,
    end_knot: u32(@knots.size),
  })
}

pub fn Planks.draw(self, edit pass: RenderPass, scene: Scene, grown: Rings) {
  (planks, knots) = (gpu.Buffer.of(@planks), gpu.Buffer.of(@knots))
  pass.draw_quads(
    planks,
    :alpha,
    plank => Quad.rectangle(plank.outline().center, plank.outline().size + 0.4, 0),
    (pixel, plank) => {
      depth = plank.outline().depth_at(pixel.position_2d() - vec2(0.05, -0.03))
      shading.black.with_alpha(smoothstep(-0.09, 0.06, depth) * 0.6 * plank.flown)
    },
  )
  pass.draw_quads(
    planks,
    :alpha,
    plank => Quad.rectangle(plank.outline().center, plank.outline().size + scene.pixel * 2, 0),
    (pixel, plank) => plank.color_at(pixel, knots.items(), grown, scene),
  )
}

// How wide the board's edge and its face look, as it turns.
fn Plank.sides(self) -> (F32, F32) {
  angle = smoothstep(0.2, 1, @flown) * 1.5707
  (@slot.size.x * cos(angle), @place.size.x * sin(angle))
}

fn Plank.outline(self) -> Rect {
  (edge, face) = @sides()
  center = @slot.center.mix(@place.center, @flown) + vec2(0, @flown * (1 - @flown) * 1.5)
  Rect { center, size: vec2(edge + face, mix(@slot.size.y, @place.size.y, @flown)) }
}

// Where a point of the picture was in the trunk: its place on the board's face, and its distance
// from the pith through the boards' thickness. No trunk is quite straight, so that distance
// wanders.
fn Plank.source_of(self, at: Vec2) -> (Vec2, F32) {
  (outline, (edge, face)) = (@outline(), @sides())
  x = at.x - outline.center.x + outline.size.x / 2 - edge
  height = @slot.center.y + (at.y - outline.center.y) / outline.size.y * @slot.size.y
  on_face = vec2((max(x / max(face, 0.001), -0.1) - 0.5) * @width, height)
  through = @slot.center.x + shading.clamp(x / max(edge, 0.001), -1, 0) * edge
  wander = (noise(on_face * vec2(5, 1.3) + 30 + @slot.center.x * 3) - 0.5) * 0.016
    + (noise(on_face * vec2(42, 5)) - 0.5) * 0.0022
  (on_face, abs(through) / widening + wander + (height - @slot.center.y) * 0.014)
}

fn Plank.color_at(self, pixel: Fragment, knots: [FaceKnot], grown: Rings, scene: Scene) -> Rgba {
  (on_face, offset) = @source_of(pixel.position_2d())
  var radius = vec2(on_face.x + (noise(vec2(on_face.y * 0.9, 5)) - 0.5) * 0.04, offset).length()
  for k in @first_knot..@end_knot { radius -= knots[k].swelling(on_face) }

  growth = grown.growth_at(abs(radius), on_face.y)
  grain_pixel = scene.pixel * @slot.size.y / @outline().size.y
  blur = pixel.derivative(_ => radius).length() / growth.spacing
  wood = grain.wood(growth.year, grown.age, blur) * grain.fibers(on_face * 1.3, grain_pixel)
  color = @with_knots(wood, on_face, knots, grain_pixel)

  depth = @outline().depth_at(pixel.position_2d())
  chamfer = mix(0.7, 1, smoothstep(0, 0.014, depth))
  (@finish(color, pixel.uv, scene) * chamfer).with_alpha(scene.coverage(depth))
}

fn Plank.with_knots(self, wood: Rgb, on_face: Vec2, knots: [FaceKnot], pixel: F32) -> Rgb {
  var color = wood
  for k in @first_knot..@end_knot { color = knots[k].over(color, on_face, pixel) }
  color
}

// Dry wood is pale and dusty. Oil deepens it, and lets a band of lamplight slide along it.
fn Plank.finish(self, wood: Rgb, uv: Vec2, scene: Scene) -> Rgb {
  behind_rag = @oiled * 1.4 - 1.15 + uv.y + noise(vec2(uv.x * 6, @oiled * 9)) * 0.1
  gleam = exp(
    -(uv.y - 0.55 + uv.x * 0.07 - sin(scene.time * 0.5 + @place.center.x * 0.4) * 0.3).powi(2) * 22
  )
  wet = wood.map(channel => max(channel, 0).pow(1.5)) * oil * (0.86 + gleam * 0.36)
    + wood * (gleam * 0.05)
  wood
    .mix(fresh_sawn, 0.35)
    .mix(wet + exp(-abs(behind_rag) * 22) * 0.2, smoothstep(0, 0.02, behind_rag))
}
