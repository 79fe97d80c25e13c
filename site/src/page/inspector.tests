import json
import test_tabs { BrowserTab, css, wait }
import ../rules/grower { usual_plan }
import ../rules/plan
import ../rules/replay
import ../rules/sawmill
import ../rules/tending { Game }
import ../visitor {
  board_above, boards_best_first, click_at, color, cut_of, heading, is_bark, is_ribbon,
  look_closely, news, open_page, phone, set_cut, skip_ahead, slide_to, small_screen, usual_harvest,
}

with test_tabs

fn card(tab: BrowserTab) -> List<Text> { tab.texts(css(".board-card :is(h3, p, li)")) }

fn has_outline(tab: BrowserTab, x: Int, near_y: Int) -> Bool {
  List.filled_by(9, k => color(tab, x, near_y + k - 4)).any(it => is_ribbon(it))
}

test "close up, a board shows its grade, its price and the story of each knot" {
  set_time_limit(4m)
  (number, told): (Int, List<Text>) = each(
    (1, ["Clear board, £171", "It has no knots."]),
    (26, ["Rustic board, £21", "Limb 2, loose. Sprouted in year 3, sawn in year 9."]),
    (
      29,
      [
        "Rustic board, £8",
        "Limb 16, loose. Sprouted in year 14, sawn in year 23.",
        "Limb 18, tight. Sprouted in year 16, died in year 36.",
      ],
    ),
  )

  tab = usual_harvest()
  look_closely(tab, number)
  expect card(tab) == told and heading(tab) == "£1,755 in 40 years"
  tab.click("Back to the wall")
  tab.click("Zoom in")
  expect card(tab) == [] and tab.count(css(".grades li")) == 4
}

test "every board lists the knots that it was graded by, and only the years so far" {
  set_time_limit(4m)
  year = each(22, 40)
  tab = usual_harvest(at: year)
  for sawn in boards_best_first(replay.tree_in(year, 1, usual_plan())) {
    look_closely(tab, 1)
    expect card(tab)[0] == "{sawn.grade().title} board, £{sawn.price()}"
    expect tab.texts(css(".knots b"))
      == sawn.knots.map(knot => "Limb {knot.limb + 1}, {knot.grip.name}.")
    for later in year + 1..=40 { expect not card(tab).join(" ").contains("year {later}") }
    tab.press("s")
  }
}

test "a limb that was left alone tells when it died and when it snapped" {
  expect history(replay.tree_in(40, 1, plan.Plan()).limbs[0])
    == "Sprouted in year 2, died in year 9, snapped in year 20."
}

test "the boards that a sawn-back stub runs through tell when it snapped and when it was sawn" {
  set_time_limit(4m)
  var game = Game { ..Game(1), year: 40, is_felled: true }
  game.plan.set(0, 21)
  tab = open_page(saved: json.encode(game))
  story = "Limb 1, loose. Sprouted in year 2, died in year 9, snapped in year 20, sawn in year 21."
  var listing = List<Text>()
  for _ in sawmill.saw(game.tree()) {
    look_closely(tab, 1)
    if card(tab).has(story) { listing.push(card(tab)[0]) }
    tab.press("s")
  }

  expect listing == List.filled(3, Text("Rustic board, £16"))
}

const first_knot = ".knots li:first-child button"

test "moving a knot's cut backs out to the new boards, tells the loss, and keeps the limb" {
  set_time_limit(4m)
  tab = usual_harvest()
  look_closely(tab, 26)
  tab.click(css(first_knot))
  expect cut_of(tab, 2) == "9" and tab.attribute(css(first_knot), "aria-pressed") == "true"
  set_cut(tab, 2, "18")
  expect heading(tab) == "£1,575 in 40 years" and news(tab) == "The last change lost £180."
  expect card(tab) == [] and tab.is_disabled("Zoom out") and cut_of(tab, 2) == "18"

  tab.click("Undo")
  expect heading(tab) == "£1,755 in 40 years" and cut_of(tab, 2) == "9"
  tab.click("Plan")
  set_cut(tab, 17, "No cut")
  expect heading(tab) == "£1,826 in 40 years" and news(tab) == "The last change gained £71."
  tab.click("Close")
  expect cut_of(tab, 2) == "9"
  slide_to(tab, 30)
  expect tab.count(css(".chosen-limb")) == 0
}

test "the keys alone can choose a knot, and try one year after another" {
  set_time_limit(4m)
  tab = usual_harvest()
  look_closely(tab, 26)
  tab.focus(css("canvas"))
  for key in ["tab", "tab", "enter", "tab"] { tab.press(key) }
  for _ in 9..18 { tab.press("down") }
  expect heading(tab) == "£1,575 in 40 years" and tab.is_focused("Year to cut limb 2")
  for _ in 9..18 { tab.press("u") }
  expect heading(tab) == "£1,755 in 40 years"
}

test "a chosen knot is ringed on its board, and its limb in the trunk and under the lens" {
  set_time_limit(8m)
  tab = usual_harvest(on: small_screen)
  look_closely(tab, 26)
  skip_ahead(tab, 2s)
  expect not has_outline(tab, 653, 161) and not has_outline(tab, 399, 226)
  tab.set_gpu_drawing(false)
  tab.click(css(first_knot))
  skip_ahead(tab, 500ms)
  expect has_outline(tab, 653, 161) and has_outline(tab, 399, 226) and is_bark(color(tab, 653, 181))
  tab.set_gpu_drawing(false)
  tab.click("Back to the wall")
  skip_ahead(tab, 2s)
  expect has_outline(tab, 356, 418) and not has_outline(tab, 375, 350)
}

test "on a phone, a finger can go from a board to its last knot, with the worth in sight" {
  set_time_limit(8m)
  tab = usual_harvest(on: phone)
  tag = tab.bounding_box(css(".tag.grade-crate", text: "£13"))
  click_at(tab, board_above(tag), by_touch: true)
  wait(2s)
  expect card(tab)[0] == "Crate board, £13" and tab.count(css(".knots li")) == 6
  tab.tap(css(".knots li:last-child button"))
  notes = tab.bounding_box(css(".notes"))
  for part in [".notes h2", ".chosen-limb"] {
    box = tab.bounding_box(css(part))
    expect notes.y < box.y and box.y + box.height < notes.y + notes.height < 345.0
  }

  tab.type(css(".chosen-limb select"), "30")
  notes_after = tab.bounding_box(css(".notes"))
  expect notes_after.y + notes_after.height < 190.0 and news(tab).starts_with("The last change")
}

test "a limb stays chosen under a plan that keeps it from sprouting" {
  set_time_limit(4m)
  var stripped = Game { ..Game(1), year: 40, is_felled: true }
  for which in 0..29 { stripped.plan.set(which, 6) }
  tab = open_page(saved: json.encode(stripped))
  for label in ["Plan", "Take the forester's plan", "Close"] { tab.click(label) }
  while tab.count(css(".knots b", text: "Limb 23, tight.")) == 0 {
    if card(tab) != [] { tab.press("s") }
    look_closely(tab, 1)
  }

  tab.click(css(".knots button", showing: "Limb 23,"))
  tab.click("Undo")
  wait(1s)
  expect cut_of(tab, 23) == "6" and tab.texts(css(".outlook")) == ["Waits, but never sprouts."]
}
