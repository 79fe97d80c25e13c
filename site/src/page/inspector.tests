import test_tabs { BrowserTab, css, wait }
import ../rules/grower { usual_plan }
import ../rules/plan
import ../rules/replay
import ../rules/sawmill
import ../visitor { heading, look_closely, open_page, tend_and_harvest }

with test_tabs

fn card(tab: BrowserTab) -> List<Text> { tab.texts(css(".board-card :is(h3, p, li)")) }

fn usual_harvest(at: Int = 40) -> BrowserTab {
  tab = open_page()
  tend_and_harvest(tab, at: at)
  wait(15s)
  tab
}

test "close up, a board shows its grade, its price and the story of each knot" {
  (number, told): (Int, List<Text>) = each(
    (1, ["Clear board, £171", "It has no knots."]),
    (26, ["Rustic board, £21", "Limb 2, loose. Sprouted in year 3, sawn in year 9."]),
    (
      29,
      [
        "Rustic board, £8",
        "Limb 16, loose. Sprouted in year 14, sawn in year 23.",
        "Limb 18, tight. Sprouted in year 16, died in year 36.",
      ],
    ),
  )

  tab = usual_harvest()
  look_closely(tab, number)
  expect card(tab) == told and heading(tab) == "£1,755 in 40 years"
  tab.click("Back to the wall")
  tab.click("Zoom in")
  expect card(tab) == [] and tab.count(css(".grades li")) == 4
}

test "every board lists the knots that it was graded by, and only the years so far" {
  year = each(22, 40)
  tab = usual_harvest(at: year)
  boards = sawmill.saw(replay.tree_in(year, 1, usual_plan()))
    .sorted_by(it => (Int(it.grade()), -it.slot.length(), -it.price()))
  for sawn in boards {
    look_closely(tab, 1)
    expect card(tab)[0] == "{sawn.grade().title} board, £{sawn.price()}"
    expect tab.texts(css(".knots b"))
      == sawn.knots.map(knot => "Limb {knot.limb + 1}, {knot.grip.name}.")
    for later in year + 1..=40 { expect not card(tab).join(" ").contains("year {later}") }
    tab.press("s")
  }
}

test "a limb that was left alone tells when it died and when it snapped" {
  expect history(replay.tree_in(40, 1, plan.Plan()).limbs[0])
    == "Sprouted in year 2, died in year 9, snapped in year 20."
}
