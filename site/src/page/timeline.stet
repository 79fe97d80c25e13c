// A slider through the years. Its bars show each year's wood, over what an unpruned tree would
// make.
import ../double_click
import ../rules/plan { first_year, last_year }
import ../rules/tree { Ring, Tree }
import ../session

const year_width = 10
const chart_height = 30
const chart_width = (last_year - first_year + 1) * year_width

live wild_rings = Tree.wild(session.seed, last_year).rings
live most_leaves = (@wild_rings + session.standing.rings).map(ring => ring.leaves).max() else 1

pub view Timeline() {
  <div class="timeline">
    <svg
      viewBox="0 0 {chart_width} {chart_height + 6}"
      preserveAspectRatio="none"
      aria-hidden="true"
    >
      for year in first_year..=last_year {
        x = (year - first_year) * year_width + 1
        <g class="unpruned"><Bar x={x} ring={@wild_rings[year - 1]}/></g>
        if session.standing.rings.get(year - 1) is some(ring) {
          <g class="grown"><Bar x={x} ring={ring}/></g>
        }
        if session.plan.cuts.any((_, asked) => asked == year) {
          <rect class="cut" x={x} y={chart_height + 2} width={year_width - 2} height="3"/>
        }
      }
    </svg>
    <input
      type="range"
      aria-label="Year"
      data-tip="Drag to see another year"
      min={first_year}
      max={last_year}
      value={session.year}
      on.input={session.turn_to(value)}
      on.pointerdown={double_click.judge_press(:slider, event)}
      on.mousedown={if double_click.is_second_half_on(:slider) { event.prevent_default() }}
      on.touchstart={if double_click.is_second_half_on(:slider) { event.prevent_default() }}
    />
  </div>
}

view Bar(x: Int, ring: Ring) {
  height = F64(chart_height * ring.leaves) / F64(@most_leaves)

  <rect x={x} y={chart_height - height} width={year_width - 2} height={height}/>
}
