// Draws one frame, from back to front.
import browser
import graphics { Frame, RenderPass, Texture }
import shading
import ./calendar
import ./falling
import ./layout
import ./page/inspector
import ./page/magnifier
import ./page/showroom
import ./picture/bough { Bough }
import ./picture/cutting_plan
import ./picture/lens { Circle }
import ./picture/marks
import ./picture/meadow
import ./picture/paint { Scene }
import ./picture/portrait { History, Portrait }
import ./picture/sawdust
import ./picture/workshop
import ./pointer
import ./session
import ./viewpoint

live history = History.of(session.standing)

pub fn draw(canvas: HTMLCanvasElement) {
  var frame = Frame.new(canvas)
  camera = viewpoint.current()
  pixel = camera.pixel * camera.window.y / F32(frame.height)
  scene = Scene { camera, season: calendar.time_of_year, time: calendar.time, pixel }
  var subject =
    Portrait(session.standing, @history, session.boughs, calendar.to_come, session.is_felled)
  if pointer.hovered_limb is some(which) { subject.threaten(which) }
  subject.add_falling(falling.boughs)

  (seen, glass): (Circle?, Circle) = if session.is_felled {
    (inspector.under_lens(), layout.mill_glass)
  } else {
    (magnifier.seen, layout.lens_glass)
  }

  magnified = seen.map(part => magnify(edit frame, scene, subject, part, glass))
  frame.render_to_screen(shading.black, (edit pass) => {
    draw_tree(edit pass, scene, subject)
    if session.is_felled { draw_harvest(edit pass, scene, subject) }
    if seen is some(part) and magnified is some(texture) {
      lens.draw(edit pass, scene, part, glass, texture)
    }
  })
}

fn magnify(
  edit frame: Frame,
  scene: Scene,
  subject: Portrait,
  seen: Circle,
  glass: Circle,
) -> Texture {
  size = (glass.radius * 2.2 * scene.camera.pixel / scene.pixel).to_int_clamped(1, 2048)
  camera = lens.close_up(seen, F32(size))
  close_up = Scene { ..scene, camera, pixel: camera.pixel }
  frame.render_to_texture(size, size, shading.transparent, (edit pass) => {
    draw_tree(edit pass, close_up, subject)
    if session.is_felled { draw_harvest(edit pass, close_up, subject) }
  })
}

fn draw_tree(edit pass: RenderPass, scene: Scene, subject: Portrait) {
  pass.camera = scene.camera.for_gpu()
  if viewpoint.indoors < 1 {
    meadow.draw_distance(edit pass, scene, viewpoint.room * 0.95 + 1.6)
  }

  if viewpoint.indoors > 0 { workshop.draw(edit pass, scene, viewpoint.indoors) }
  subject.draw_crown(edit pass, scene)
  subject.draw_section(edit pass, scene)
  if not session.is_felled { marks.draw_ribbons(edit pass, scene, awaiting_cuts()) }
  sawdust.draw(edit pass, falling.boughs)
  if viewpoint.indoors < 1 { meadow.draw_grass(edit pass, scene, 1 - viewpoint.indoors) }
}

fn awaiting_cuts() -> List<Bough> {
  var found = List<Bough>()
  for which, it in session.boughs {
    if session.awaits_cut(which) { found.push(it) }
  }

  found
}

fn draw_harvest(edit pass: RenderPass, scene: Scene, subject: Portrait) {
  cutting_plan.draw(edit pass, scene, session.boards, showroom.saw_height)
  workshop.draw_shelves(edit pass, showroom.shelving.shelves, viewpoint.indoors.powi(12))
  showroom.planks().draw(edit pass, scene, subject.rings)
  for shown in [inspector.close_board, pointer.hovered_board] {
    which = shown else continue
    slot = cutting_plan.place_in_section(session.boards[which].slot)
    cutting_plan.highlight(edit pass, scene, [slot, showroom.shelving.places[which]])
  }

  marks.draw_outlines(edit pass, scene, inspector.all_marks(scene.camera.pixel))
}
