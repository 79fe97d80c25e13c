// Marks that single out a limb or a knot. `pixel` is how much of the world one pixel of the page
// covers, so that a mark can be seen however far off the camera is.
import gpu
import graphics { RenderPass }
import shading { Quad, Rgba, Vec2, abs, saturate, srgb, vec2 }
import ../rules/board { Board, Knot }
import ../rules/tree { level_height }
import ./bough { Bough }
import ./face_knot { FaceKnot }
import ./paint { Rect, Scene }
import ./rings { meters }

const blue = srgb(0x1f5cff)

// All that's within `radius` of a line.
pub data Mark { from: Vec2, to: Vec2, radius: F32 }

fn Mark.depth_at(self, at: Vec2) -> F32 {
  span = @to - @from
  along = saturate((at - @from).dot(span) / max(span.length_squared(), 0.000001))
  @radius - (at - @from - span * along).length()
}

fn Mark.bounds(self, margin: F32) -> Quad {
  Quad.rectangle((@from + @to) / 2, (@to - @from).abs() + (@radius + margin) * 2, 0)
}

// A ribbon that's tied around a limb, just clear of the trunk.
fn ribbon(it: Bough, pixel: F32) -> Mark {
  along = min((it.radius + 10 * pixel) / it.length(), 0.5)
  at = it.point(along)
  across = (it.point(along + 0.05) - at).normalize_or_zero().perpendicular()
  reach = across * (it.girth(along) + 2 * pixel)
  Mark { from: at - reach, to: at + reach, radius: 4 * pixel }
}

// The part of a limb that's inside the trunk.
pub fn around_limb(it: Bough, pixel: F32) -> Mark {
  Mark { from: it.center_at(0), to: it.center_at(it.bark), radius: it.radius + 6 * pixel }
}

// A knot in the face of a board that hangs at `place`.
pub fn around_knot(knot: Knot, sawn: Board, place: Rect, pixel: F32) -> Mark {
  (face, scale) = (FaceKnot.of(knot, meters(sawn.width)), place.size.x / meters(sawn.width))
  from_foot = face.center - vec2(0, meters(sawn.slot.bottom * level_height))
  at = vec2(place.center.x, place.bottom()) + from_foot * scale
  Mark { from: at, to: at, radius: face.radius * scale * 1.3 + 6 * pixel }
}

fn color_at(depth: F32, scene: Scene) -> Rgba {
  shading.white.mix(blue, scene.coverage(depth - scene.camera.pixel * 1.2))
    .with_alpha(scene.coverage(depth))
}

pub fn draw_ribbons(edit pass: RenderPass, scene: Scene, boughs: [Bough]) {
  pass.draw_quads(
    gpu.Buffer.of(boughs.map(it => ribbon(it, scene.camera.pixel))),
    :alpha,
    mark => mark.bounds(scene.pixel),
    (pixel, mark) => color_at(mark.depth_at(pixel.position_2d()), scene),
  )
}

pub fn draw_outlines(edit pass: RenderPass, scene: Scene, marks: [Mark]) {
  half_width = scene.camera.pixel * 2.5
  pass.draw_quads(
    gpu.Buffer.of(marks),
    :alpha,
    mark => mark.bounds(half_width + scene.pixel),
    (pixel, mark) => color_at(half_width - abs(mark.depth_at(pixel.position_2d())), scene),
  )
}
