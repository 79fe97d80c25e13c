// The page. It finds a GPU, and then moves the world on and draws it for each frame.
import browser
import gpu
import graphics
import shading
import ./calendar
import ./double_click
import ./layout
import ./page/controls { Controls }
import ./page/cuts
import ./page/inspector
import ./page/ledger { Ledger }
import ./page/magnifier
import ./page/notebook { Notebook }
import ./page/showroom
import ./pointer
import ./session
import ./stage
import ./viewpoint
import ./zoom

var screen: HTMLCanvasElement? = none
var has_gpu: Bool? = none

// A browser may take its GPU away, as after a long sleep, and then have none for a while.
task find_gpu {
  loop {
    @has_gpu = await gpu.start()
    if @has_gpu == true {
      await gpu.lost()
      @has_gpu = none
    }

    await sleep(2s)
  }
}

task step_back {
  restart on session.is_felled

  zoom.reset()
  pointer.forget_choice()
}

// At the sawmill, the game changes only when there are new boards on the wall.
task face_new_boards {
  restart on session.game

  if session.is_felled {
    zoom.reset()
    pointer.forget_choice()
  }
}

task play {
  var last_frame = await Window.next_frame()
  loop {
    now = await Window.next_frame()

    // A hidden tab gets no frames, so the gap is limited.
    seconds = F32(min(now - last_frame, 250.0) / 1000.0)
    last_frame = now
    calendar.set_time(F32(now / 1000.0))
    if not controls.shows_help { session.pass_time(seconds) }
    viewpoint.follow_tree(seconds)
    zoom.glide(seconds)
    magnifier.follow_subject(seconds)
    if @has_gpu == true and @screen is some(canvas) { draw(canvas) }
  }
}

fn draw(canvas: HTMLCanvasElement) {
  graphics.resize_to_display(canvas)
  layout.resize(shading.vec2(F32(canvas.client_width), F32(canvas.client_height)))
  stage.draw(canvas)
}

view Page() {
  <main class="light" on.keydown={controls.press(event)}>
    <canvas
      role="img"
      tabindex="0"
      aria-label="A cherry tree in a meadow, cut open to show its rings and knots"
      class.pointing={pointer.hovered_limb is not none or pointer.hovered_board is not none}
      on.mount={@screen = element}
      on.pointermove={pointer.move(event)}
      on.pointerleave={pointer.leave()}
      on.pointerdown={pointer.press(event)}
      on.pointerup={pointer.lift(event)}
      on.pointercancel={pointer.cancel(event)}
      on.keydown={pointer.press_key(event)}
      on.wheel={pointer.turn_wheel(event)}
    ></canvas>
    if session.is_felled { <showroom.PriceTags/> } else { <magnifier.Caption/> }
    <section class="notes paper" on.pointerup={double_click.begin(event)}>
      <h1>"The Plank and Its Knots"</h1>
      if session.is_felled { <Ledger/> } else { <Notebook/> }
      if not session.is_planning {
        <inspector.ChosenLimb/>
        <cuts.News/>
      }
    </section>
    <Controls/>
    if @has_gpu == false { <p class="apology paper">"This page needs WebGPU."</p> }
  </main>
}
