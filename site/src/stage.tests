// What the picture shows.
import test_tabs { css, wait }
import ./rules/tree { Tree }
import ./visitor {
  Device, caption, click_at, color, count_in_crown, figures, first_picture, has_bark, is_bark,
  is_blossom, is_green, is_ribbon, is_sawdust, is_sky, is_tight_knot, is_wood, skip_ahead, slide_to,
  small_screen,
}

with test_tabs

test "there's blue sky above green grass" {
  set_time_limit(8m)
  tab = first_picture()
  expect is_sky(color(tab, 780, 200))
  expect is_green(color(tab, 10, 500))
}

test "the trunk is shown in section, and thickens on both sides" {
  set_time_limit(8m)
  tab = first_picture()
  expect is_wood(color(tab, 385, 455)) and is_wood(color(tab, 415, 455))
  expect is_green(color(tab, 355, 455)) and is_green(color(tab, 445, 455))
  slide_to(tab, 40)
  skip_ahead(tab, 2s)
  expect is_wood(color(tab, 355, 455)) and is_wood(color(tab, 445, 455))
}

test "the leaves are green in summer and orange in autumn, and give way to blossom" {
  set_time_limit(8m)
  tab = first_picture()
  expect count_in_crown(tab, is_green) >= 7 and count_in_crown(tab, is_blossom) == 0
  skip_ahead(tab, 2250ms)
  expect count_in_crown(tab, it => Int(it.r) > Int(it.g) + 40 and it.b < 90) >= 7
  skip_ahead(tab, 2s)
  expect count_in_crown(tab, is_blossom) >= 3
}

test "it stays summer for someone who prefers less motion" {
  set_time_limit(8m)
  tab = first_picture(on: Device { ..small_screen, is_motion_reduced: true })
  skip_ahead(tab, 2250ms)
  expect count_in_crown(tab, is_green) >= 7
}

test "a click saws off that limb, which falls to the grass" {
  set_time_limit(8m)
  tab = first_picture()
  expect has_bark(tab, 495, 343) and not has_bark(tab, 495, 455)
  expect not is_sawdust(color(tab, 733, 278))
  click_at(tab, (500.0, 350.0))
  wait(250ms)

  // This is a speck of sawdust, under the lens.
  expect is_sawdust(color(tab, 733, 278))
  skip_ahead(tab, 500ms)
  expect not has_bark(tab, 495, 343) and has_bark(tab, 495, 455)
  expect is_wood(color(tab, 355, 325))
}

test "a limb fades under the pointer, and the caption tells of it" {
  set_time_limit(8m)
  tab = first_picture()
  tab.click("Pause")
  expect has_bark(tab, 495, 343)
  tab.point_at(css("canvas"), 500.0, 350.0)
  wait(250ms)
  expect not has_bark(tab, 495, 343) and figures(tab)[0] == "425"
  tab.point_at(css("canvas"), 345.0, 322.0)
  share = 100 * Tree.wild(1, 6).limbs[1].leaves / 425
  expect share != 8
    and caption(tab) == "Limb 2. Living, with {share}% of the leaves. Its knot is tight."
}

test "a limb that awaits a cut wears a ribbon, and falls when it's due" {
  set_time_limit(8m)
  tab = first_picture()
  tab.set_gpu_drawing(false)
  slide_to(tab, 7)
  tab.press("x")
  slide_to(tab, 6)
  skip_ahead(tab, 2s)
  expect is_ribbon(color(tab, 438, 368)) and is_wood(color(tab, 362, 326))
  expect not has_bark(tab, 495, 455)
  tab.set_gpu_drawing(false)
  tab.click("Go on")
  skip_ahead(tab, 4s)
  expect has_bark(tab, 495, 455) and not is_ribbon(color(tab, 442, 372))
}

test "a limb wears its ribbon before it snaps and after, until the saw makes dust of its stub" {
  set_time_limit(8m)
  tab = first_picture()
  tab.set_gpu_drawing(false)
  slide_to(tab, 22)
  tab.press("x")
  slide_to(tab, 19)
  skip_ahead(tab, 2s)
  expect is_ribbon(color(tab, 448, 419))
  slide_to(tab, 21)
  skip_ahead(tab, 2s)
  expect is_ribbon(color(tab, 444, 423)) and is_ribbon(color(tab, 706, 309))
  expect is_bark(color(tab, 722, 302)) and not is_sawdust(color(tab, 745, 340))
  tab.set_gpu_drawing(false)
  tab.press("x")
  skip_ahead(tab, 500ms)
  expect not is_ribbon(color(tab, 444, 423)) and not is_ribbon(color(tab, 706, 309))
  expect not is_bark(color(tab, 722, 302)) and is_sawdust(color(tab, 745, 340))
}

test "the lens shows a tight knot, then a loose one, then clear wood and bark" {
  set_time_limit(8m)
  tab = first_picture()
  tab.set_gpu_drawing(false)
  slide_to(tab, 11)
  tab.click("Prune lowest")
  slide_to(tab, 18)
  skip_ahead(tab, 2s)
  expect is_tight_knot(color(tab, 622, 339))
  expect is_bark(color(tab, 658, 326))
  expect is_wood(color(tab, 700, 315))
  expect is_bark(color(tab, 721, 315))
  expect is_green(color(tab, 745, 315))

  // Going outward, each year's dark late wood gives way sharply to the next one's pale early wood.
  shades = List.filled_by(28, k => Int(color(tab, 684 + k, 370).g))
  expect List.filled_by(26, k => shades[k + 2] - shades[k]).count(rise => rise > 15) >= 3
}
