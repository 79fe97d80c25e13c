// Draws one frame, from back to front.
import browser
import gpu
import graphics
import shading { vec2 }
import ./picture/bough { Bough }
import ./picture/branches
import ./picture/knots { Knots }
import ./picture/meadow
import ./picture/paint { Scene }
import ./picture/rings { Rings, meters }
import ./picture/season { Season }
import ./picture/trunk
import ./session
import ./viewpoint

live outlines = rings.outlines(session.standing)
live profiles = session.standing.limbs.flat_map(knots.profile)

pub fn draw(canvas: HTMLCanvasElement, time: F32) {
  frame = graphics.Frame.new(canvas)
  camera = viewpoint.current()
  pixel = camera.pixel * camera.window.y / F32(frame.height)
  scene = Scene { camera, season: Season.at(session.phase), time, pixel }
  grown = Rings(@outlines, F32(session.standing.age()) - season.growth_to_come(session.phase))
  size =
    vec2(meters(session.standing.radii()[0]) * 2 * rings.widening, meters(session.standing.height))
  to_come = season.growth_to_come(session.phase)
  boughs = List.filled_by(
    session.standing.limbs.size,
    k => Bough.of(session.standing.limbs[k], k, to_come, time),
  )
  buried = Knots { boughs: gpu.Buffer.of(boughs), profiles: gpu.Buffer.of(@profiles) }
  scale = viewpoint.room * 0.95 + 1.6
  frame.render_to_screen(shading.black, (edit pass) => {
    pass.camera = camera.for_gpu()
    meadow.draw_distance(edit pass, scene, scale)
    branches.draw(edit pass, scene, boughs)
    trunk.draw(edit pass, scene, grown, buried, size)
    buried.draw(edit pass, scene)
    meadow.draw_grass(edit pass, scene)
  })
}
