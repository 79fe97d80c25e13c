// The grower's notes on the standing tree.
import ../rules/plan { Plan, last_year }
import ../rules/replay
import ../rules/tree { Tree }
import ../session

// A limb with less light than this is fading, though under a full-grown crown it may last for
// years.
const fading_light = 42

// Foresters measure a trunk at breast height.
const measured_level = 13

// Whether a limb would die in the next two years, if the plan were left as it is.
fn loses_a_limb_soon(tended: Tree, plan: Plan) -> Bool {
  later = replay.a_year_on(replay.a_year_on(tended, plan), plan)
  later.limbs.any(branch => branch.died_in is some(year) and year > tended.age())
}

fn advice(tended: Tree, wild: Tree, plan: Plan) -> Text {
  dead = tended.limbs.count(branch => branch.life is :dead(_))
  if dead > 0 {
    "The trunk is making loose knots around {dead.with_noun("dead limb", "dead limbs")}. Dead wood costs nothing to prune."
  } else if tended.limbs.all(branch => branch.pruned_in is none) {
    "Tap a limb to saw it off. You lose its leaves, but the wood that closes over it will be clear."
  } else if tended.leaves() * 2 < wild.leaves() {
    "The crown is thin, so the next rings will be too. Give it time to fill out."
  } else if tended.limbs.any(branch => branch.life is :living and branch.light < fading_light) {
    fate = if loses_a_limb_soon(tended, plan) { ", and will soon die" } else { "" }
    "A low limb is fading in the shade{fate}."
  } else {
    "The crown is in good light. Every limb that's left is earning its knot."
  }
}

pub view Notebook() {
  <h2>"Year {session.year}" <small>" of {last_year}"</small></h2>
  <dl class="figures">
    <div><dt>"Leaves"</dt><dd>{session.standing.leaves().with_commas()}</dd></div>
    <div><dt>"Trunk"</dt><dd>"{session.standing.radii()[measured_level] / 5} cm"</dd></div>
    <div><dt>"Worth"</dt><dd>"£{session.worth.with_commas()}"</dd></div>
    <div><dt>"If unpruned"</dt><dd>"£{session.wild_worth.with_commas()}"</dd></div>
  </dl>
  <p class="advice" role="status">{advice(session.standing, session.wild, session.plan)}</p>
}
