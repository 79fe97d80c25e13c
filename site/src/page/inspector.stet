// The board that's seen close up, and the limb that has been chosen by one of its knots.
import icons { Icon }
import ../picture/lens { Circle }
import ../picture/marks { Mark }
import ../rules/board { Board }
import ../rules/limb { Limb }
import ../session
import ../viewpoint
import ../zoom
import ./cuts
import ./showroom

var tapped: Size? = none

// A new plan may leave fewer boards, a moment before the camera backs out.
pub live close_board: Size? = if @tapped is some(which) and which < showroom.hanging_count {
  which
} else {
  none
}

pub fn close_in_on(which: Size) {
  @tapped = which
  zoom.close_in_on(showroom.shelving.places[which], viewpoint.unzoomed())
}

task back_out {
  restart on zoom.can_zoom_out

  if not zoom.can_zoom_out { @tapped = none }
}

// This outlasts the close view, so that one year after another can be tried for its cut.
pub var chosen_limb: Size? = none

task forget_limb {
  restart on session.is_felled, session.seed

  @chosen_limb = none
}

// Outlines the chosen limb in the trunk, unless a new plan has kept it from sprouting.
pub fn mark_in_trunk(pixel: F32) -> Mark? {
  marks.around_limb(try session.boughs.get(try @chosen_limb), pixel)
}

// Outlines the chosen limb in the trunk, and its knot on each board that has one.
pub fn all_marks(pixel: F32) -> List<Mark> {
  var found = List<Mark>()
  if mark_in_trunk(pixel) is some(mark) { found.push(mark) }
  for which, sawn in session.boards[..showroom.hanging_count] {
    knot = sawn.knots.first_where(it => it.limb == @chosen_limb) else continue
    found.push(marks.around_knot(knot, sawn, showroom.shelving.places[which], pixel))
  }

  found
}

// A close view leaves the trunk out of sight, so a lens shows the chosen limb in it.
pub live shows_lens = @close_board is not none and @chosen_limb is not none

pub fn under_lens() -> Circle? {
  if not @shows_lens { return none }
  mark = try mark_in_trunk(0)
  Circle { center: (mark.from + mark.to) / 2, radius: (mark.to - mark.from).length() / 2 + 0.4 }
}

fn history(branch: Limb) -> Text {
  var told: Text = "Sprouted in year {branch.sprouted_in}"
  if branch.died_in is some(year) { told.add(", died in year {year}") }
  if branch.snapped_in is some(year) { told.add(", snapped in year {year}") }
  if branch.pruned_in is some(year) { told.add(", sawn in year {year}") }
  told + "."
}

pub view BoardCard(sawn: Board) {
  <section class="board-card grade-{sawn.grade().name}" aria-label="This board">
    <header>
      <h3>"{sawn.grade().title} board, £{sawn.price()}"</h3>
      <button class="ghost icon" aria-label="Back to the wall" on.click={zoom.reset()}>
        <Icon name={icons.x}/>
      </button>
    </header>
    if sawn.knots.is_empty() { <p>"It has no knots."</p> }
    <ul class="knots">
      for knot in sawn.knots key knot.limb {
        <li>
          <button
            class="plain"
            aria-pressed={@chosen_limb == knot.limb}
            on.click={@chosen_limb = knot.limb}
          >
            <b>"Limb {knot.limb + 1}, {knot.grip.name}. "</b>
            <small>{history(session.standing.limbs[knot.limb])}</small>
          </button>
        </li>
      }
    </ul>
  </section>
}

pub view ChosenLimb() {
  which = @chosen_limb else return

  <section class="chosen-limb" aria-label="The chosen limb">
    <b>"Limb {which + 1}"</b>
    <cuts.YearField which={which}/>
    <button class="ghost icon" aria-label="Leave this limb" on.click={@chosen_limb = none}>
      <Icon name={icons.x}/>
    </button>
    <cuts.Outlook which={which}/>
  </section>
}
