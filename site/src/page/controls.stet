// The bar along the bottom of the page, and the keys that do the same things.
import icons { Icon }
import extra/zoomable/buttons
import widgets/dialog
import widgets/shortcuts
import widgets/tooltips
import ../calendar
import ../double_click
import ../pointer
import ../session
import ../viewpoint
import ../zoom
import ./cuts
import ./planner { Planner }
import ./timeline { Timeline }

type Command =
  | pause
  | hurry
  | prune
  | next
  | previous
  | tap
  | harvest
  | try_again
  | new_tree
  | plan
  | undo
  | help

var listener = shortcuts.Listener()
pub var shows_help = false

live meadow_commands: List<shortcuts.Command<Command>> = [
  shortcuts.Command { id: Command.pause, label: "Pause or go on", keys: "p" },
  shortcuts.Command { id: Command.hurry, label: "Hurry the years", keys: "f" },
  shortcuts.Command { id: Command.prune, label: "Prune the lowest limb", keys: "x" },
  shortcuts.Command { id: Command.next, label: "Choose a higher limb", keys: "k" },
  shortcuts.Command { id: Command.previous, label: "Choose a lower limb", keys: "j" },
  shortcuts.Command { id: Command.tap, label: "Saw off the chosen limb", keys: "s" },
  shortcuts.Command { id: Command.harvest, label: "Harvest", keys: "h" },
]

live mill_commands: List<shortcuts.Command<Command>> = [
  shortcuts.Command { id: Command.next, label: "Choose the next board", keys: "k" },
  shortcuts.Command { id: Command.previous, label: "Choose the board before", keys: "j" },
  shortcuts.Command { id: Command.tap, label: "See it close up, or back out", keys: "s" },
]

// Only the commands that apply now, so that no key acts unseen.
live commands = (if session.is_felled { @mill_commands } else { @meadow_commands }) + [
  shortcuts.Command { id: Command.plan, label: "Open the plan", keys: "l" },
  shortcuts.Command { id: Command.undo, label: "Undo", keys: cuts.undo_key },
  shortcuts.Command { id: Command.help, label: "How to play", keys: "?" },
]

live lowest_limb = session.standing.limbs.find_where(branch => branch.can_be_sawn())

fn run(command: Command) {
  match command {
    :pause => calendar.toggle_pause()
    :hurry => calendar.toggle_hurry()
    :prune => if @lowest_limb is some(which) { session.prune(which) }
    :next => pointer.choose(1)
    :previous => pointer.choose(-1)
    :tap => pointer.tap_choice()
    :harvest => session.harvest()
    :try_again => session.plant(session.seed)
    :new_tree => session.plant(u32(Random.below(1_000_000_000)))
    :plan => session.open_plan()
    :undo => session.undo()
    :help => @shows_help = true
  }
}

pub fn press(event: KeyEvent) {
  if @listener.press(event, @commands) is some(command) { run(command) }
}

// The bar keeps one layout, since the slider can stand the tree up while it's being dragged.
pub view Controls() {
  <footer class="controls paper">
    <ClockButtons/>
    <Timeline/>
    <IconButton command={:undo} label="Undo" disabled={not session.can_undo}>
      <Icon name={icons.undo_2}/>
    </IconButton>
    <Button command={:plan} class="open-plan" aria-label="Plan">
      <Icon name={icons.clipboard_list}/><span>"Plan"</span>
    </Button>
    <div class="actions">
      if session.is_felled { <MillButtons/> } else { <MeadowButtons/> }
    </div>
    <IconButton command={:help} label="How to play"><Icon name={icons.info}/></IconButton>
  </footer>
  <div class="zoom">
    <buttons.Buttons
      can_zoom_in={zoom.can_zoom_in}
      can_zoom_out={zoom.can_zoom_out}
      on.zoom={zoom.scale_by(value)}
    />
  </div>
  if session.is_planning { <Planner/> }
  if @shows_help { <Help/> }
  <tooltips.Tooltips/>
}

view ClockButtons() {
  <IconButton
    command={:pause}
    label={if calendar.is_paused { "Go on" } else { "Pause" }}
    disabled={session.is_felled}
  >
    <Icon name={if calendar.is_paused { icons.play } else { icons.pause }}/>
  </IconButton>
  <IconButton
    command={:hurry}
    label="Hurry"
    aria-pressed={calendar.is_hurrying}
    disabled={session.is_felled}
  >
    <Icon name={icons.fast_forward}/>
  </IconButton>
}

// These and the mill's buttons take each other's place, and the fortieth autumn swaps them unasked.
// So each pair waits till the camera has arrived, in case a click was meant for the other.
view MeadowButtons() {
  is_arriving = viewpoint.indoors > 0

  <Button command={:prune} disabled={is_arriving or @lowest_limb is none}>
    <Icon name={icons.scissors}/>"Prune lowest"
  </Button>
  <Button command={:harvest} class="primary" disabled={is_arriving}>
    <Icon name={icons.axe}/>"Harvest"
  </Button>
}

view MillButtons() {
  is_arriving = viewpoint.indoors < 1

  <Button command={:try_again} disabled={is_arriving}>
    <Icon name={icons.rotate_ccw}/>"Try again"
  </Button>
  <Button command={:new_tree} class="primary" disabled={is_arriving}>
    <Icon name={icons.sprout}/>"New tree"
  </Button>
}

// Every button on the bar is one of these, since a dialog that has just closed may have covered it.
view Button(command: Command, children: view(), ...button) {
  <button on.click={if double_click.is_aimed(event) { run(command) }} ...>
    children()
  </button>
}

view IconButton(command: Command, label: Str, children: view(), ...Button) {
  <Button command={command} class="ghost icon" aria-label={label} data-tip={label} ...>
    children()
  </Button>
}

view Help() {
  <dialog.Dialog
    aria-label="How to play"
    on.close={@shows_help = false}
    on.pointerup={double_click.begin(event)}
  >
    // Otherwise Close would take the focus, and scroll a short window to the end.
    <h2 tabindex="-1" autofocus>"How to play"</h2>
    <p>
      "Each year, this cherry's leaves wrap it in a new sleeve of wood. The more leaves it opens in spring, the thicker the sleeve."
    </p>
    <p>
      "Wood that grows around a living limb makes a tight knot. Around a dead limb or a stub, it makes a loose one. Once it has closed over a stub, it's clear."
    </p>
    <p>
      "Clear boards pay best. Prune too soon and the trunk stays thin. Prune too late and the knots are already in it."
    </p>
    <p>
      "Your cuts are kept in the plan, where you can move any of them. A limb with a blue ribbon awaits its cut."
    </p>
    <p>
      "Slide the years to see the tree at any age. Scroll or pinch to look closer, and at the sawmill, tap a board and choose a knot to change its limb's cut. With the focus on the picture, + and - zoom, and the arrows move it."
    </p>
    <shortcuts.Sheet commands={@commands}/>
    <button class="primary" on.click={@shows_help = false}>"Close"</button>
  </dialog.Dialog>
}
