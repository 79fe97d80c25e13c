// Draws one frame, from back to front.
import browser
import graphics
import shading
import ./picture/camera { Camera }
import ./picture/meadow
import ./picture/paint { Scene }
import ./picture/season { Season }

pub fn draw(canvas: HTMLCanvasElement, time: F32) {
  frame = graphics.Frame.new(canvas)
  size = shading.vec2(F32(frame.width), F32(frame.height))
  camera = Camera { center: shading.vec2(0, 4), pixel: 11 / size.y, window: size }
  scene = Scene {
    camera,
    season: Season.at(shading.fract(time / 6 + 0.3)),
    time,
    pixel: camera.pixel,
  }

  frame.render_to_screen(shading.black, (edit pass) => {
    pass.camera = camera.for_gpu()
    meadow.draw_distance(edit pass, scene, 11)
    meadow.draw_grass(edit pass, scene)
  })
}
