// The bar along the bottom of the page, and the keys that do the same things.
import icons { Icon }
import extra/zoomable/buttons
import widgets/dialog
import widgets/shortcuts
import widgets/tooltips
import ../calendar
import ../double_click { is_aimed }
import ../pointer
import ../session
import ../viewpoint
import ../zoom
import ./cuts
import ./planner { Planner }
import ./timeline { Timeline }

type Command = pause | hurry | prune | next | previous | tap | harvest | plan | undo | help

var listener = shortcuts.Listener()
pub var shows_help = false

live meadow_commands: List<shortcuts.Command<Command>> = [
  shortcuts.Command { id: Command.pause, label: "Pause or go on", keys: "p" },
  shortcuts.Command { id: Command.hurry, label: "Hurry the years", keys: "f" },
  shortcuts.Command { id: Command.prune, label: "Prune the lowest limb", keys: "x" },
  shortcuts.Command { id: Command.next, label: "Choose a higher limb", keys: "k" },
  shortcuts.Command { id: Command.previous, label: "Choose a lower limb", keys: "j" },
  shortcuts.Command { id: Command.tap, label: "Saw off the chosen limb", keys: "s" },
  shortcuts.Command { id: Command.harvest, label: "Harvest", keys: "h" },
]

live mill_commands: List<shortcuts.Command<Command>> = [
  shortcuts.Command { id: Command.next, label: "Choose the next board", keys: "k" },
  shortcuts.Command { id: Command.previous, label: "Choose the board before", keys: "j" },
  shortcuts.Command { id: Command.tap, label: "See it close up, or back out", keys: "s" },
]

// Only the commands that apply now, so that no key acts unseen.
live commands = (if session.is_felled { @mill_commands } else { @meadow_commands }) + [
  shortcuts.Command { id: Command.plan, label: "Open the plan", keys: "l" },
  shortcuts.Command { id: Command.undo, label: "Undo", keys: cuts.undo_key },
  shortcuts.Command { id: Command.help, label: "How to play", keys: "?" },
]

live lowest_limb = session.standing.limbs.find_where(branch => branch.can_be_sawn())

fn run(command: Command) {
  match command {
    :pause => calendar.toggle_pause()
    :hurry => calendar.toggle_hurry()
    :prune => if @lowest_limb is some(which) { session.prune(which) }
    :next => pointer.choose(1)
    :previous => pointer.choose(-1)
    :tap => pointer.tap_choice()
    :harvest => session.harvest()
    :plan => session.open_plan()
    :undo => session.undo()
    :help => @shows_help = true
  }
}

pub fn press(event: KeyEvent) {
  if @listener.press(event, @commands) is some(command) { run(command) }
}

// The bar keeps one layout, since the slider can stand the tree up while it's being dragged.
pub view Controls() {
  <footer class="controls paper">
    <ClockButtons/>
    <Timeline/>
    <IconButton
      label="Undo"
      icon={icons.undo_2}
      disabled={not session.can_undo}
      on.click={if is_aimed(event) { run(:undo) }}
    />
    <button class="open-plan" aria-label="Plan" on.click={if is_aimed(event) { run(:plan) }}>
      <Icon name={icons.clipboard_list}/><span>"Plan"</span>
    </button>
    <div class="actions">
      if session.is_felled { <MillButtons/> } else { <MeadowButtons/> }
    </div>
    <IconButton label="How to play" icon={icons.info} on.click={if is_aimed(event) { run(:help) }}/>
  </footer>
  <div class="zoom">
    <buttons.Buttons
      can_zoom_in={zoom.can_zoom_in}
      can_zoom_out={zoom.can_zoom_out}
      on.zoom={zoom.scale_by(value)}
    />
  </div>
  if session.is_planning { <Planner/> }
  if @shows_help { <Help/> }
  <tooltips.Tooltips/>
}

view ClockButtons() {
  <IconButton
    label={if calendar.is_paused { "Go on" } else { "Pause" }}
    icon={if calendar.is_paused { icons.play } else { icons.pause }}
    disabled={session.is_felled}
    on.click={if is_aimed(event) { run(:pause) }}
  />
  <IconButton
    label="Hurry"
    icon={icons.fast_forward}
    aria-pressed={calendar.is_hurrying}
    disabled={session.is_felled}
    on.click={if is_aimed(event) { run(:hurry) }}
  />
}

// These and the mill's buttons take each other's place, and the fortieth autumn swaps them unasked.
// So each pair waits till the camera has arrived, in case a click was meant for the other.
view MeadowButtons() {
  is_arriving = viewpoint.indoors > 0

  <button
    disabled={is_arriving or @lowest_limb is none}
    on.click={if is_aimed(event) { run(:prune) }}
  >
    <Icon name={icons.scissors}/>"Prune lowest"
  </button>
  <button class="primary" disabled={is_arriving} on.click={if is_aimed(event) { run(:harvest) }}>
    <Icon name={icons.axe}/>"Harvest"
  </button>
}

view MillButtons() {
  is_arriving = viewpoint.indoors < 1

  <button disabled={is_arriving} on.click={if is_aimed(event) { session.plant(session.seed) }}>
    <Icon name={icons.rotate_ccw}/>"Try again"
  </button>
  <button
    class="primary"
    disabled={is_arriving}
    on.click={if is_aimed(event) { session.plant(u32(Random.below(1_000_000_000))) }}
  >
    <Icon name={icons.sprout}/>"New tree"
  </button>
}

view IconButton(label: Str, icon: icons.Drawing, ...button) {
  <button class="ghost icon" aria-label={label} data-tip={label} ...><Icon name={icon}/></button>
}

view Help() {
  <dialog.Dialog
    aria-label="How to play"
    on.close={@shows_help = false}
    on.pointerup={double_click.begin(event)}
  >
    // Otherwise Close would take the focus, and scroll a short window to the end.
    <h2 tabindex="-1" autofocus>"How to play"</h2>
    <p>
      "Each year, this cherry's leaves wrap it in a new sleeve of wood. The more leaves it opens in spring, the thicker the sleeve."
    </p>
    <p>
      "Wood that grows around a living limb makes a tight knot. Around a dead limb or a stub, it makes a loose one. Once it has closed over a stub, it's clear."
    </p>
    <p>
      "Clear boards pay best. Prune too soon and the trunk stays thin. Prune too late and the knots are already in it."
    </p>
    <p>
      "Your cuts are kept in the plan, where you can move any of them. A limb with a blue ribbon awaits its cut."
    </p>
    <p>
      "Slide the years to see the tree at any age. Scroll or pinch to look closer, and at the sawmill, tap a board and choose a knot to change its limb's cut. With the focus on the picture, + and - zoom, and the arrows move it."
    </p>
    <shortcuts.Sheet commands={@commands}/>
    <button class="primary" on.click={@shows_help = false}>"Close"</button>
  </dialog.Dialog>
}
