import random
import test_tabs { BrowserTab, css, open_blank_tab, open_tab, wait }
import ./visitor { cut_of, figures, heading, open_page, slide_to, tag_prices, tend_and_harvest }

with test_tabs

test "a reload brings back the harvest that Undo brought back, with the cuts of later years" {
  set_time_limit(4m)
  tab = open_page()
  tend_and_harvest(tab, at: 22)
  wait(3s)
  tab.click("New tree")
  tab.click("Undo")
  tab.reload()
  expect heading(tab) == "£390 in 22 years" and tab.is_disabled("Undo")
  expect tag_prices(tab).sum() == 390
  tab.click("Plan")
  for limb in 1..=17 { expect cut_of(tab, limb) == "{limb + 7}" }
  tab.click("Close")
  slide_to(tab, 40)
  expect figures(tab)[2] == "£1,755"
}

test "a reload in the meadow brings back a new tree in the year that it had reached, paused" {
  tab = open_page()
  tab.press("h")
  wait(3s)
  tab.click("New tree")
  tab.press("x")
  wait(12s)
  left = figures(tab)
  tab.reload()
  wait(12s)
  expect heading(tab) == "Year 8 of 40" and figures(tab) == left
  tab.click("Go on")
  wait(6s)
  expect heading(tab) == "Year 9 of 40"
}

// This is how games have been saved, so it has to go on opening.
const sound_game = `{"seed":1,"plan":{"cuts":[[0,19]]},"year":40,"is_felled":true}`

test "a saved game opens" {
  expect heading(open_page(saved: sound_game)) == "£998 in 40 years"
}

test "a saved cut in the year that its limb snaps saws back the stub" {
  expect heading(open_page(saved: sound_game.replace("[0,19]", "[0,20]"))) == "£998 in 40 years"
}

// `unused` names a browser that hasn't seen the page.
fn plays_as_a_first_visit(tab: BrowserTab, unused: Str) {
  newcomer = open_tab("/", browser: unused)
  expect tab.screen() == newcomer.screen()
  newcomer.close()
  expect heading(tab) == "Year 6 of 40" and tab.count(css(".timeline .cut")) == 0
  tab.press("x")
  wait(6s)
  expect heading(tab) == "Year 7 of 40" and tab.count(css(".timeline .cut")) == 1
}

test "a damaged game opens as on a first visit" {
  (sound, damaged) = each(
    (sound_game, "nonsense"),
    (sound_game, ""),
    (sound_game, "null"),
    (sound_game, `{}`),
    (`"year":40`, `"year":900`),
    (`"year":40`, `"year":5`),
    (`"seed":1`, `"seed":-1`),
    ("[0,19]", "[0,41]"),
    ("[0,19]", "[-1,19]"),
    ("[0,19]", "[50,19]"),
    (`"cuts":[[0,19]]`, ""),
    ("true}", "tr"),
  )

  plays_as_a_first_visit(open_page(saved: sound_game.replace(sound, damaged)), "another")
}

test "a browser that can't save plays normally, and starts afresh each time" {
  tab = open_blank_tab()
  tab.set_frame_rate(4)
  tab.set_storage_full(true)
  for unused in ["another", "a third"] {
    tab.visit("/")
    plays_as_a_first_visit(tab, unused)
  }
}

test "two tabs keep their own games, and the one that changed last is saved" {
  (first, second) = (open_page(), open_page())
  slide_to(first, 20)
  slide_to(second, 30)
  first.press("x")
  expect heading(second) == "Year 30 of 40" and second.count(css(".timeline .cut")) == 0
  second.reload()
  expect heading(second) == "Year 20 of 40" and second.count(css(".timeline .cut")) == 1
}

// The heading, and the number of years that have a cut.
fn summary(tab: BrowserTab) -> (Text, Int) { (heading(tab), tab.count(css(".timeline .cut"))) }

fn next_visit() -> (Text, Int) {
  tab = open_page()
  found = summary(tab)
  tab.close()
  found
}

// Hides a first visit's tab, and shows it again once the usual plan has been played in another.
fn forgotten_tab() -> BrowserTab {
  forgotten = open_page()
  forgotten.hide()
  played = open_page()
  tend_and_harvest(played)
  played.close()
  forgotten.show()
  wait(6s)
  expect heading(forgotten) == "Year 7 of 40"
  forgotten
}

test "neither a forgotten tab's years nor its harvest replace the game that was played since" {
  set_time_limit(4m)
  tab = forgotten_tab()
  expect next_visit() == ("£1,755 in 40 years", 17)
  tab.click("Hurry")
  wait(40s)
  expect heading(tab) == "£948 in 40 years" and next_visit() == ("£1,755 in 40 years", 17)
}

test "once a forgotten tab is played in, its game is saved again, passing years and all" {
  set_time_limit(4m)
  tab = forgotten_tab()
  tab.click("Prune lowest")
  wait(6s)
  tab.close()
  later = open_page()
  expect heading(later) == "Year 8 of 40"
  later.click("Plan")
  expect later.texts(css(".plan h2")) == ["The plan 1 cut"] and cut_of(later, 1) == "7"
}

test "a lone tab's years are saved, though it's only watched" {
  tab = open_page()
  wait(18s)
  tab.reload()
  expect heading(tab) == "Year 9 of 40"
}

test "a tab that's opened beside a played one, and even watched, doesn't stop its years being saved" {
  played = open_page()
  played.press("x")
  onlooker = open_page()
  onlooker.click("Go on")
  onlooker.hide()
  wait(18s)
  played.close()
  onlooker.show()
  wait(6s)
  expect heading(onlooker) == "Year 7 of 40" and next_visit() == ("Year 9 of 40", 1)
}

test "watching spares a game that was saved with no time, or one whose clock was years ahead" {
  stamp = each("", `,"played_at":"2099-01-01T00:00:00.000Z"`)
  tab = open_page()
  tab.store(
    :local,
    "game",
    sound_game.replace("true}", "true{stamp}}"),
    is_heard: each(true, false),
  )
  wait(6s)
  expect next_visit() == ("£998 in 40 years", 1)
  tab.press("x")
  wait(6s)
  expect next_visit() == ("Year 8 of 40", 1)
}

type Move = watch | reload | slide | prune | harvest | try_again | undo

// A tab is outdated once a game that has been played in another has moved on.
data Seat { tab: BrowserTab, has_played: Bool = false, is_outdated: Bool = false }

test "whatever three tabs do, a played game is never replaced by one that was only watched" {
  set_time_limit(8m)
  var rng = random.new(each(0..4))
  var seats = List.filled_by(3, _ => Seat { tab: open_page() })
  for seat in seats { seat.tab.hide() }
  var kept = next_visit()
  for _ in 0..30 {
    at = rng.below(3)
    move = if rng.below(2) == 0 { Move.watch } else { Move.all[rng.below(Move.all.size)] }
    tab = copy seats[at].tab
    tab.show()
    (before, is_at_mill) = (summary(tab), tab.is_disabled("Hurry"))
    is_played = match move {
      :watch => {
        if not is_at_mill and tab.is_visible("Go on") { tab.click("Go on") }
        wait(6s)
        false
      }
      :reload => {
        tab.reload()
        seats[at] = Seat { tab }
        expect summary(tab) == kept
        false
      }
      :slide => {
        slide_to(tab, [8, 12, 39, 40][rng.below(4)])
        summary(tab) != before
      }
      :prune => {
        can_prune = not is_at_mill and not tab.is_disabled("Prune lowest")
        if can_prune or is_at_mill { tab.press("x") }
        can_prune
      }
      :harvest => {
        tab.press("h")
        not is_at_mill
      }
      :try_again => {
        if is_at_mill {
          wait(3s)
          tab.click("Try again")
        }

        is_at_mill
      }
      :undo => {
        has_step = not tab.is_disabled("Undo")
        tab.press("u")
        has_step
      }
    }

    if is_played { seats[at] = Seat { tab, has_played: true } }
    if (is_played or summary(tab) != before) and not seats[at].is_outdated {
      kept = summary(tab)
      if seats[at].has_played {
        for other in 0..3 { seats[other].is_outdated = other != at }
      }
    }

    tab.hide()
    expect next_visit() == kept
  }
}
