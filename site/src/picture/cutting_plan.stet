// The saw's cuts through the section, with each board marked in the color of its grade.
import gpu
import graphics { RenderPass }
import shading { Quad, Rgb, Rgba, Vec2, exp, smoothstep, srgb, vec2 }
import ../rules/board { Board, Grade, Slot }
import ../rules/tree { level_height }
import ./paint { Rect, Scene }
import ./rings { meters, widening }

const kerf = srgb(0x241610)
const hot_blade = srgb(0xffe8a0)

// style.css has the same colors.
table grade_color(grade: Grade) -> u32 {
  :clear  => 0xf6cf4a
  :sound  => 0x8cc474
  :rustic => 0x7cb4dc
  :crate  => 0xb8b0a8
}

data Mark { place: Rect, color: Rgb }

pub fn place_in_section(slot: Slot) -> Rect {
  size = vec2(meters(board.thickness) * widening, meters(slot.length()))
  corner = vec2(meters(slot.left) * widening, meters(slot.bottom * level_height))
  Rect { center: corner + size / 2, size }
}

// The saws work downward, and have got to `saw_height`.
pub fn draw(edit pass: RenderPass, scene: Scene, boards: [Board], saw_height: F32) {
  marks = boards.map(it => Mark {
    place: place_in_section(it.slot),
    color: srgb(grade_color(it.grade())),
  })

  pass.draw_quads(
    gpu.Buffer.of(marks),
    :alpha,
    mark => Quad.rectangle(mark.place.center, mark.place.size + 0.06, 0),
    (pixel, mark) => mark.color_at(pixel.position_2d(), saw_height, scene),
  )
}

// Timber yards paint a board's grade on its end.
fn Mark.color_at(self, at: Vec2, saw_height: F32, scene: Scene) -> Rgba {
  depth = @place.depth_at(at)
  painted = scene.coverage(@place.bottom() + 0.11 - at.y)
  heat = exp(-max(at.y - saw_height, 0) * 2.5)
  cut = kerf.mix(hot_blade * 2, heat).with_alpha(scene.coverage(depth + 0.012))
  color = cut.mix(@color.with_alpha(painted), scene.coverage(depth - scene.pixel * 0.5))
  color.rgb().with_alpha(color.a * smoothstep(0, 0.03, at.y - saw_height))
}

pub fn highlight(edit pass: RenderPass, scene: Scene, places: [Rect]) {
  pass.draw_quads(
    gpu.Buffer.of(places),
    :alpha,
    place => Quad.rectangle(place.center, place.size + scene.camera.pixel * 5, 0),
    (pixel, place) => shading.white.with_alpha(
      scene.coverage(-place.depth_at(pixel.position_2d()))
    ),
  )
}
