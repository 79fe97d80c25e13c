import test_tabs { css, wait }
import ../rules/grower { Grower }
import ../visitor { figures, open_page }

test "the notes don't say that a limb will soon die when it outlives the game" {
  var tended = Tree.wild(1, 35)
  for which in 0..19 { _ = tended.prune(which) }
  said = advice(tended, Tree.wild(1, 35), Plan())
  while tended.age() < 40 { tended.grow() }
  expect tended.limbs[19..].all(branch => branch.life is :living)
  expect not said.contains("soon die")
}

test "the notes say that a fading limb will soon die just when one dies within two years" (
  grower: Grower,
  age: u8,
) {
  var tended = copy grower.springs()[40 - age % 35]
  for which, branch in copy tended.limbs {
    if branch.life is :dead(_) { _ = tended.prune(which) }
  }

  said = advice(tended, Tree.wild(tended.seed, tended.age()), Plan())
  for _ in 0..2 { tended.grow() }
  dies = tended.limbs.any(branch => branch.life is :dead(_))
  expect said.contains("soon die") == (dies and said.contains("fading"))
}

test "the notes don't foretell the death of a limb that the plan will saw off first" {
  var cuts = Plan()
  cuts.set(0, 8)
  (young, wild) = (replay.tree_in(9, 1, cuts), Tree.wild(1, 9))
  expect advice(young, wild, cuts) == "A low limb is fading in the shade, and will soon die."
  for which in [1, 2] { cuts.set(which, 10) }
  expect advice(young, wild, cuts) == "A low limb is fading in the shade."
}

test "the notes count the leaves that pruning costs, and warn of a thin crown" with test_tabs {
  tab = open_page()
  expect figures(tab) == ["425", "10 cm", "£0", "£0"]
  expect tab.has_text(css(".advice"), "Tap a limb")
  tab.click("Prune lowest")
  expect figures(tab)[0] == "{425 - Tree.wild(1, 6).limbs[0].leaves}"
  for _ in 0..9 { tab.press("x") }
  expect figures(tab)[0] == "30" and tab.is_disabled("Prune lowest")
  expect tab.has_text(css(".advice"), "The crown is thin")
}

test "the notes point out dead limbs until they're pruned" with test_tabs {
  tab = open_page()
  wait(18s)
  expect tab.has_text(css(".advice"), "around 1 dead limb.")
  tab.click("Prune lowest")
  expect tab.has_text(css(".advice"), "fading in the shade")
}
