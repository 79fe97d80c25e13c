// The board that's seen close up, and the knots in it.
import icons { Icon }
import ../rules/board { Board }
import ../rules/limb { Limb }
import ../session
import ../viewpoint
import ../zoom
import ./showroom

var tapped: Size? = none

// A new plan may leave fewer boards, a moment before the camera backs out.
pub live close_board: Size? = if @tapped is some(which) and which < showroom.hanging_count {
  which
} else {
  none
}

pub fn close_in_on(which: Size) {
  @tapped = which
  zoom.close_in_on(showroom.shelving.places[which], viewpoint.unzoomed())
}

task back_out {
  restart on zoom.can_zoom_out

  if not zoom.can_zoom_out { @tapped = none }
}

fn history(branch: Limb) -> Text {
  var told: Text = "Sprouted in year {branch.sprouted_in}"
  if branch.died_in is some(year) { told.add(", died in year {year}") }
  if branch.snapped_in is some(year) { told.add(", snapped in year {year}") }
  if branch.pruned_in is some(year) { told.add(", sawn in year {year}") }
  told + "."
}

pub view BoardCard(sawn: Board) {
  <section class="board-card grade-{sawn.grade().name}" aria-label="This board">
    <header>
      <h3>"{sawn.grade().title} board, £{sawn.price()}"</h3>
      <button class="ghost icon" aria-label="Back to the wall" on.click={zoom.reset()}>
        <Icon name={icons.x}/>
      </button>
    </header>
    if sawn.knots.is_empty() { <p>"It has no knots."</p> }
    <ul class="knots">
      for knot in sawn.knots key knot.limb {
        <li>
          <b>"Limb {knot.limb + 1}, {knot.grip.name}. "</b>
          <small>{history(session.standing.limbs[knot.limb])}</small>
        </li>
      }
    </ul>
  </section>
}
