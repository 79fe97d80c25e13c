import test_tabs { BoundingBox, BrowserTab, css, wait }
import ./visitor {
  Device, caption, click_at, color, cut_of, first_picture, has_bark, is_green, is_wood,
  look_closely, open_page, set_cut, skip_ahead, slide_to, small_screen, tend_and_harvest,
  usual_harvest, worth_in_plan,
}

with test_tabs

fn encloses(outer: BoundingBox, inner: BoundingBox) -> Bool {
  outer.x <= inner.x + 0.5
    and outer.y <= inner.y + 0.5
    and inner.x + inner.width <= outer.x + outer.width + 0.5
    and inner.y + inner.height <= outer.y + outer.height + 0.5
}

// The square around the meadow's lens and its rim.
fn lens_in(window: BoundingBox) -> BoundingBox {
  glass = place_lens(vec2(F32(window.width), F32(window.height)))
  reach = F64(glass.radius * lens.rim_radius)
  (x, y) = (F64(glass.center.x), F64(glass.center.y))
  BoundingBox { x: x - reach, y: y - reach, width: reach * 2.0, height: reach * 2.0 }
}

// The rows of the plan that can be seen whole, below its headings.
fn whole_rows(tab: BrowserTab) -> Int {
  (list, headings) =
    (tab.bounding_box(css(".plan .entries")), tab.bounding_boxes(css(".plan thead th"))[0])
  tab.bounding_boxes(css(".plan tbody tr"))
    .count(row => encloses(list, row) and row.y >= headings.y + headings.height - 1.0)
}

test "on a sideways phone, a finger can set a cut, scroll to the last limb, Undo and close the plan" {
  set_time_limit(8m)
  (width, height) = each((667, 375), (568, 320), (740, 360))
  tab = open_page(on: Device { width, height, has_touch: true })
  slide_to(tab, 21)
  wait(500ms)
  tab.tap("Plan")
  wait(1s)
  expect worth_in_plan(tab) == "£283" and whole_rows(tab) >= 2

  // The phone's own list of years is out of a test's reach.
  tab.tap("Year to cut limb 1")
  set_cut(tab, 1, "12")
  expect cut_of(tab, 1) == "12"
  list = css(".plan .entries")
  for _ in 0..14 {
    tab.finger_down(list, 40.0, tab.bounding_box(list).height - 10.0)
    tab.finger_move(list, 40.0, 10.0)
    tab.finger_up()
  }

  expect encloses(tab.bounding_box(list), tab.bounding_box("Year to cut limb 22"))
  tab.tap(css(".plan button", text: "Undo"))
  expect cut_of(tab, 1) == ""
  tab.tap("Close")
  expect tab.count(css(".plan")) == 0
}

test "on a sideways phone, the lens is clear of the notes, and its caption is inside the window" {
  set_time_limit(8m)
  (width, height) = each((568, 320), (667, 375), (844, 340))
  tab = open_page(on: Device { width, height, has_touch: true })
  slide_to(tab, 21)
  wait(500ms)
  window = tab.bounding_box(css("canvas"))
  expect not lens_in(window).overlaps(tab.bounding_box(css(".notes")))
  expect caption(tab) == "Limb 1. Snapped off. The stub's knot is growing loose."
  expect encloses(window, tab.bounding_box(css(".caption")))
}

test "on a sideways phone, the tree has most of the height, and a tap saws the limb that's drawn" {
  set_time_limit(8m)
  tab = open_page(on: Device { width: 667, height: 375, has_touch: true })
  slide_to(tab, 21)
  wait(500ms)
  skip_ahead(tab, 3s)
  expect is_wood(color(tab, 348, 300)) and [40, 45, 50].any(y => is_green(color(tab, 410, y)))
  expect has_bark(tab, 392, 244)
  tab.set_gpu_drawing(false)
  click_at(tab, (392.0, 244.0), by_touch: true)
  expect caption(tab).starts_with("Limb 3. Sawn in year 21.")
}

test "at the sawmill of the smallest sideways phone, the tags are clear and a knot's cut is in sight" {
  set_time_limit(8m)
  tab = usual_harvest(on: Device { width: 568, height: 320, has_touch: true })
  (window, papers) = (tab.bounding_box(css("canvas")), tab.bounding_boxes(css(".notes, .controls")))
  for tag in tab.bounding_boxes(css(".tag")) {
    expect encloses(window, tag) and papers.all(it => not it.overlaps(tag))
  }

  look_closely(tab, 31)
  tab.tap(css(".knots li:last-child button"))
  for part in tab.bounding_boxes(css(".notes h2, .chosen-limb, .chosen-limb *:not(option)")) {
    expect encloses(tab.bounding_box(css(".notes")), part)
  }
}

// Each pair is on the two sides of an edge.
test shape_of {
  vec2(800, 500) => :wide
  vec2(800, 499) => :short
  vec2(799, 600) => :narrow
  vec2(799, 599) => :short
  vec2(500, 500) => :narrow
  vec2(501, 500) => :short
  vec2(800, 800) => :wide
  vec2(800, 801) => :wide_upright
  vec2(799, 799) => :narrow
  vec2(799, 800) => :narrow_upright
}

test "the notes and the plan take the places that go with the window's shape" {
  set_time_limit(8m)
  tab = open_page(on: small_screen)

  // Each has the window, the widths of the notes and the plan, and whether the plan is at the left.
  shapes = [
    (799, 599, 204.0, 420.0, true), (800, 499, 204.0, 420.0, true), (501, 500, 204.0, 420.0, true),
    (799, 600, 783.0, 799.0, false), (500, 500, 484.0, 500.0, false),
    (800, 500, 250.0, 350.0, true),
  ]

  for (width, height, of_notes, of_plan, is_at_left) in shapes {
    tab.resize(width, height)
    wait(250ms)
    tab.press("l")
    wait(1s)
    (notes, plan) = (tab.bounding_box(css(".notes")), tab.bounding_box(css(".plan")))
    expect notes.width == of_notes and notes.y <= 20.0
    expect plan.width == of_plan and plan.x == 0.0 and (plan.y == 0.0) == is_at_left
    expect (plan.y + plan.height).round() == F64(height)
    tab.press("escape")
  }
}

test "the lens is high in an upright window, however wide, and low in another that has room" {
  set_time_limit(8m)
  tab = open_page(on: small_screen)
  slide_to(tab, 21)
  for (width, height, top) in [
    (799, 600, 418.0), (500, 500, 318.0), (390, 800, 282.0), (900, 1200, 386.0),
  ] {
    tab.resize(width, height)
    wait(500ms)
    expect tab.bounding_box(css(".caption")).y.round() == top
  }
}

// These lie on both sides of each size at which the layout changes.
const widths: List<Int> = [568, 667, 799, 800, 932, 1400]
const heights: List<Int> = [320, 390, 499, 500, 599, 600]

test "in any sideways window, nothing is cut off or covered, and the plan shows two whole limbs" {
  set_time_limit(8m)
  tab = open_page(on: Device { width: 568, height: 320, has_touch: each(true, false) })

  // The caption, the news and the first two rows are all as wordy as they get.
  slide_to(tab, 26)
  tab.press("l")
  for (limb, year) in [(12, "6"), (2, "40"), (1, "40")] { set_cut(tab, limb, year) }
  tab.press("escape")
  expect caption(tab).ends_with("It's too short to saw.")

  for width in widths {
    for height in heights.filter(it => it < width) {
      tab.resize(width, height)
      wait(250ms)
      window = tab.bounding_box(css("canvas"))
      parts =
        [".notes", ".controls", ".caption"].map(it => tab.bounding_box(css(it))) + [lens_in(window)]
      for at, part in parts {
        expect encloses(window, part) and parts[..at].all(other => not other.overlaps(part))
      }

      expect not tab.overflows_horizontally(css(".notes, .controls, .actions"))
      tab.press("l")
      wait(500ms)
      expect whole_rows(tab) >= 2
      for part in tab.bounding_boxes(
        css(".plan :is(.worth, .news, .entries, button, tr:first-child select)")
      ) {
        expect encloses(window, part)
      }

      expect encloses(
        tab.bounding_box(css(".plan .entries")),
        tab.bounding_box("Year to cut limb 1"),
      )
      tab.press("escape")
    }
  }
}

test "on a phone, the caption and the price tags keep clear of the notes and the controls" {
  set_time_limit(8m)
  tab = first_picture()
  tab.set_gpu_drawing(false)
  tab.resize(390, 800)
  wait(500ms)
  (notes, label) = (tab.bounding_box(css(".notes")), tab.bounding_box(css(".caption")))
  expect notes.y + notes.height < label.y < 400.0 and label.x + label.width <= 390.0
  tend_and_harvest(tab)
  wait(15s)
  bar = tab.bounding_box(css(".controls"))
  expect tab.bounding_boxes(css(".tag")).all(tag => tag.y + tag.height < bar.y)
}
