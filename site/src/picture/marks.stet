// Marks that single out a limb. They keep their size on the page, however far off the camera is.
import gpu
import graphics { RenderPass }
import shading { Quad, Vec2, saturate, srgb }
import ./bough { Bough }
import ./paint { Scene }

const ribbon_blue = srgb(0x1f5cff)

// All that's within `radius` of a line.
pub data Mark { from: Vec2, to: Vec2, radius: F32 }

fn Mark.depth_at(self, at: Vec2) -> F32 {
  span = @to - @from
  along = saturate((at - @from).dot(span) / max(span.length_squared(), 0.000001))
  @radius - (at - @from - span * along).length()
}

fn Mark.bounds(self, margin: F32) -> Quad {
  Quad.rectangle((@from + @to) / 2, (@to - @from).abs() + (@radius + margin) * 2, 0)
}

// A ribbon that's tied around a limb, just clear of the trunk.
pub fn ribbon(it: Bough, pixel: F32) -> Mark {
  along = min((it.radius + 10 * pixel) / it.length(), 0.5)
  at = it.point(along)
  across = (it.point(along + 0.05) - at).normalize_or_zero().perpendicular()
  reach = across * (it.girth(along) + 2 * pixel)
  Mark { from: at - reach, to: at + reach, radius: 4 * pixel }
}

pub fn draw_ribbons(edit pass: RenderPass, scene: Scene, boughs: [Bough]) {
  pass.draw_quads(
    gpu.Buffer.of(boughs.map(it => ribbon(it, scene.camera.pixel))),
    :alpha,
    mark => mark.bounds(scene.pixel),
    (pixel, mark) => {
      depth = mark.depth_at(pixel.position_2d())
      shading.white.mix(ribbon_blue, scene.coverage(depth - scene.camera.pixel * 1.2))
        .with_alpha(scene.coverage(depth))
    },
  )
}
