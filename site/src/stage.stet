// Draws one frame, from back to front.
import browser
import graphics
import shading { vec2 }
import ./picture/meadow
import ./picture/paint { Scene }
import ./picture/rings { Rings, meters }
import ./picture/season { Season }
import ./picture/trunk
import ./session
import ./viewpoint

live outlines = rings.outlines(session.standing)

pub fn draw(canvas: HTMLCanvasElement, time: F32) {
  frame = graphics.Frame.new(canvas)
  camera = viewpoint.current()
  pixel = camera.pixel * camera.window.y / F32(frame.height)
  scene = Scene { camera, season: Season.at(session.phase), time, pixel }
  grown = Rings(@outlines, F32(session.standing.age()) - season.growth_to_come(session.phase))
  size =
    vec2(meters(session.standing.radii()[0]) * 2 * rings.widening, meters(session.standing.height))
  scale = viewpoint.room * 0.95 + 1.6
  frame.render_to_screen(shading.black, (edit pass) => {
    pass.camera = camera.for_gpu()
    meadow.draw_distance(edit pass, scene, scale)
    trunk.draw(edit pass, scene, grown, size)
    meadow.draw_grass(edit pass, scene)
  })
}
