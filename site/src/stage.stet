// Draws one frame, from back to front.
import browser
import graphics
import shading
import ./picture/meadow
import ./picture/paint { Scene }
import ./picture/portrait { History, Portrait }
import ./picture/sawdust
import ./pointer
import ./session
import ./viewpoint

live history = History.of(session.standing)

pub fn draw(canvas: HTMLCanvasElement, time: F32) {
  frame = graphics.Frame.new(canvas)
  camera = viewpoint.current()
  pixel = camera.pixel * camera.window.y / F32(frame.height)
  scene = Scene { camera, season: session.time_of_year, time, pixel }
  var subject = Portrait(session.standing, @history, session.to_come, time)
  if pointer.hovered is some(which) { subject.threaten(which) }
  subject.add_falling(session.falling)
  scale = viewpoint.room * 0.95 + 1.6
  frame.render_to_screen(shading.black, (edit pass) => {
    pass.camera = camera.for_gpu()
    meadow.draw_distance(edit pass, scene, scale)
    subject.draw_crown(edit pass, scene)
    subject.draw_section(edit pass, scene)
    sawdust.draw(edit pass, session.falling)
    meadow.draw_grass(edit pass, scene)
  })
}
