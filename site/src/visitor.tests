// The steps that the page's tests share, and the colors that they look for.
import test_tabs { BoundingBox, BrowserTab, TestColor, css, open_blank_tab, wait }
import ./rules/board { Board }
import ./rules/limb { Grip }
import ./rules/sawmill
import ./rules/tree { Tree }

// A window that has a GPU. The page only measures its window if it has one.
pub data Device {
  width: Int,
  height: Int,
  has_touch: Bool = false,
  is_motion_reduced: Bool = false,
}

pub const phone = Device { width: 390, height: 800, has_touch: true }

// In this window the pith is at x = 400, and the ground is at y = 480.
pub const small_screen = Device { width: 800, height: 600 }

// Without a device, the window is 1,280 by 800 and has no GPU, which is far quicker. With one,
// nothing is drawn until `skip_ahead`. `saved` is the text of a saved game.
pub fn open_page(on: Device? = none, saved: Str? = none) -> BrowserTab {
  tab = open_blank_tab()
  if on is some(device) {
    tab.add_gpu()
    if device.has_touch { tab.add_touch_screen() }
    tab.set_reduced_motion(device.is_motion_reduced)
    tab.resize(device.width, device.height)
  }

  if saved is some(text) { tab.store(:local, "game", text) }
  tab.set_frame_rate(4)
  tab.visit("/")
  if on is not none { tab.set_gpu_drawing(false) }
  tab
}

// The page in its first summer, drawn and ready for its colors to be read.
pub fn first_picture(on: Device = small_screen) -> BrowserTab {
  tab = open_page(on: on)
  skip_ahead(tab, 750ms)
  tab
}

pub fn slide_to(tab: BrowserTab, year: Int) { tab.type("Year", "{year}") }

// Drawing is slow without a real GPU, so this draws only the last frame.
pub fn skip_ahead(tab: BrowserTab, time: Duration) {
  tab.set_gpu_drawing(false)
  wait(time - 250ms)
  tab.set_gpu_drawing(true)
  wait(250ms)
}

pub fn color(tab: BrowserTab, x: Int, y: Int) -> TestColor {
  tab.color_at(css("canvas"), F64(x), F64(y))
}

// How many of twelve places in the right of the young crown have such a color.
pub fn count_in_crown(tab: BrowserTab, matches: fn(TestColor) -> Bool) -> Int {
  List.filled_by(12, k => color(tab, 450 + k % 4 * 12, 190 + k / 4 * 12)).count(it => matches(it))
}

// In pixels from the window's top left corner.
pub type Place = (F64, F64)

pub fn middle_of(box: BoundingBox) -> Place { (box.x + box.width / 2.0, box.y + box.height / 2.0) }

// A place on the board that hangs over this price tag.
pub fn board_above(tag: BoundingBox) -> Place { (tag.x + tag.width / 2.0, tag.y - 30.0) }

// The tag of the board that's this far along the wall, counting from 1.
pub fn tag_box(tab: BrowserTab, number: Int) -> BoundingBox {
  tab.bounding_box(css(".tag:nth-of-type({number})"))
}

// Clicks or taps whatever is at this place.
pub fn click_at(tab: BrowserTab, place: Place, by_touch: Bool = false) {
  front = css(if tab.count(css("dialog")) > 0 { "dialog" } else { "html" })
  box = tab.bounding_box(front)
  (x, y) = (place.0 - box.x, place.1 - box.y)
  if by_touch {
    tab.finger_down(front, x, y)
    tab.finger_up()
  } else {
    tab.point_at(front, x, y)
    tab.pointer_down()
    tab.pointer_up()
  }
}

// The second click falls on whatever the first has left there.
pub fn click_twice(tab: BrowserTab, place: Place, by_touch: Bool = false, gap: Duration = 200ms) {
  click_at(tab, place, by_touch: by_touch)
  wait(gap)
  click_at(tab, place, by_touch: by_touch)
}

pub fn has_bark(tab: BrowserTab, x: Int, near_y: Int) -> Bool {
  [-6, -3, 0, 3, 6].any(offset => is_bark(color(tab, x, near_y + offset)))
}

pub fn heading(tab: BrowserTab) -> Text { tab.texts(css(".notes h2")).join("") }

pub fn figures(tab: BrowserTab) -> List<Text> { tab.texts(css(".figures dd")) }

pub fn caption(tab: BrowserTab) -> Text { tab.texts(css(".caption")).join("") }

pub fn news(tab: BrowserTab) -> Text { tab.texts(css(".news")).join("") }

pub fn is_hurry_on(tab: BrowserTab) -> Bool { tab.attribute("Hurry", "aria-pressed") == "true" }

// Reads a price such as "£1,755".
pub fn pounds(price: Str) -> Int {
  price.strip_prefix("£")?.replace(",", "").to_int() else panic("{price} isn't a price")
}

pub fn tag_prices(tab: BrowserTab) -> List<Int> { tab.texts(css(".tag")).map(it => pounds(it)) }

pub fn worth_in_plan(tab: BrowserTab) -> Text { tab.texts(css(".plan .worth b")).join("") }

// These take a limb's number, which starts at 1.
pub fn cut_of(tab: BrowserTab, limb: Int) -> Text { tab.value("Year to cut limb {limb}") }

pub fn set_cut(tab: BrowserTab, limb: Int, year: Str) { tab.type("Year to cut limb {limb}", year) }

// Goes by the keys to the board that's this far along the wall, counting from 1, and closes in.
pub fn look_closely(tab: BrowserTab, number: Int) {
  for _ in 0..number { tab.press("k") }
  tab.press("s")
}

// Prunes the lowest limb in each year from 8 to 24, and harvests at this age.
pub fn tend_and_harvest(tab: BrowserTab, at: Int = 40) {
  for year in 8..=24 {
    slide_to(tab, year)
    tab.press("x")
  }

  slide_to(tab, at)
  tab.click("Harvest")
}

// That harvest, once all of its boards are on the wall.
pub fn usual_harvest(on: Device? = none, at: Int = 40) -> BrowserTab {
  tab = open_page(on: on)
  tend_and_harvest(tab, at: at)
  wait(15s)
  tab
}

// A tree's boards in the order that they should hang. This is the tests' own, to check the page's.
pub fn boards_best_first(felled: Tree) -> List<Board> {
  sawmill.saw(felled).sorted_by(it => (Int(it.grade()), -it.slot.length(), -it.price()))
}

pub fn is_sky(it: TestColor) -> Bool { it.b > it.g > it.r }

pub fn is_green(it: TestColor) -> Bool { it.g > it.r and Int(it.g) > Int(it.b) + 25 }

pub fn is_blossom(it: TestColor) -> Bool { it.r > 240 and it.b > 180 }

pub fn is_bark(it: TestColor) -> Bool { it.r < 125 and Int(it.r) > Int(it.g) + 8 }

pub fn is_tight_knot(it: TestColor) -> Bool { 125 < it.r < 200 and it.g < 115 and it.b < 75 }

pub fn is_ribbon(it: TestColor) -> Bool { it.b > 240 and it.r < 80 }

pub fn is_sawdust(it: TestColor) -> Bool { it.r > 235 and it.b < 175 }

pub fn is_wood(it: TestColor) -> Bool { it.r > 170 and it.r > it.g and Int(it.r) > Int(it.b) + 55 }

pub fn is_wall(it: TestColor) -> Bool { it.g > it.r and it.g < 80 }

pub fn is_oiled(it: TestColor) -> Bool { it.r > 140 and Int(it.r) > Int(it.b) * 2 }

// On an oiled board, a tight knot is a red patch and a loose one a dark one. A flame's edge is as
// red, but is only a line.
pub fn oiled_knot(tab: BrowserTab, x: F64, y: F64) -> Grip? {
  patch = [(0.0, 0.0), (-1.0, -1.0), (1.0, -1.0), (-1.0, 1.0), (1.0, 1.0)].map(((right, down)) => {
    tab.color_at(css("canvas"), x + right, y + down)
  })

  if patch.all(it => Int(it.g) * 2 < Int(it.r)) { return :tight }
  if patch.all(it => it.r < 125) { :loose } else { none }
}
