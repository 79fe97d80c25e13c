// Which knot the lens is looking at, and its caption.
import shading { exp, mix, vec2 }
import ../layout
import ../picture/lens { Circle }
import ../picture/rings
import ../pointer
import ../rules/limb { Limb }
import ../rules/tree
import ../session
import ./cuts

live which = pointer.hovered_limb else min(session.last_touched, session.standing.limbs.size - 1)
live subject = session.standing.limbs[@which]

// The part of the world that's under the lens.
pub var seen: Circle = around_subject()

// Takes in both the place where the limb's wood ends and the bark, however far apart they've grown.
fn around_subject() -> Circle {
  it = session.boughs[@which]
  level = @subject.bud.height / tree.level_height
  surface = rings.meters(session.standing.radii()[level]) * rings.widening
  out = if it.is_stub() { mix(it.bark, surface, 0.3) } else { it.bark * 0.85 }
  Circle {
    center: vec2(out * it.side, it.center_at(it.bark * 0.9).y),
    radius: 0.13 + surface * 0.42,
  }
}

pub fn follow_subject(seconds: F32) {
  (goal, step) = (around_subject(), 1 - exp(-seconds * 7))
  @seen = Circle {
    center: @seen.center.mix(goal.center, step),
    radius: mix(@seen.radius, goal.radius, step),
  }
}

fn describe(branch: Limb, all_leaves: Int, this_year: Size) -> (Text, Text) {
  origin = if branch.pruned_in is some(year) { "Sawn in year {year}" } else { "Snapped off" }
  match branch.life {
    :living =>
      ("Living, with {100 * branch.leaves / all_leaves}% of the leaves", "Its knot is tight.")
    :dead(_) => ("Dead in the shade", "Its knot is growing loose.")
    :stub(_) if branch.pruned_in == this_year => (origin, cuts.cost_of_fresh_cut(branch))
    :stub(_) if branch.is_healed() => (origin, "Clear wood has closed over it.")
    :stub(_) if branch.pruned_in is none and not branch.can_be_sawn() =>
      (origin, "The stub's knot is growing loose. It's too short to saw.")
    :stub(_) => (origin, "The stub's knot is growing loose.")
  }
}

pub view Caption() {
  glass = layout.lens_glass
  (title, detail) = describe(@subject, session.standing.leaves(), session.year)

  <p
    class="caption paper"
    style.left="{glass.center.x}px"
    style.top="{glass.center.y + glass.radius + 18}px"
  >
    <strong>"Limb {@which + 1}. {title}."</strong> " {detail}"
  </p>
}
