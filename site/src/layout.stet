// How the window is shared out, in the page's pixels. style.css places the notes, the controls and
// the plan, and this leaves room for them. Its queries on size are labeled with these shapes, and
// have to change with `shape_of`.
import shading { Vec2, vec2 }
import ./picture/lens { Circle }
import ./picture/paint { Rect }

// A window is narrow under this width. A sideways one is short under this height, and sooner if it
// has no width to spare.
const narrow_width: F32 = 800
const short_height: F32 = 500
const short_height_if_narrow: F32 = 600

// The room for the notes: down the side, slimmed for a short window, or along the top.
const notes_width: F32 = 280
const slim_notes_width: F32 = 216
const notes_height: F32 = 190

// The room for the controls, which keep to one slim row in a short window.
const bar_height: F32 = 120
const slim_bar_height: F32 = 68

// However little the notes and the controls leave, the picture is laid out in this much.
const least_room = vec2(100, 100)

const least_lens_radius: F32 = 52

// A low lens has its caption and the controls below it, and a high one rises this far into the
// room of notes along the top.
const room_under_lens: F32 = 190
const lens_rise: F32 = 20

// A board's knots make notes along the top this share of the window's height.
const tall_notes_share: F32 = 0.43

// An upright window's lens has to cover something, so it's high, clear of the limbs that get
// pruned.
type LensPlace = low | high | corner

// `free_corner` is the top left of what the notes leave free.
table Shape      | is_narrow: Bool | free_corner: Vec2         | controls_height: F32 | lens: LensPlace {
  wide           | false           | vec2(notes_width, 0)      | bar_height           | :low
  wide_upright   | false           | vec2(notes_width, 0)      | bar_height           | :high
  narrow         | true            | vec2(0, notes_height)     | bar_height           | :low
  narrow_upright | true            | vec2(0, notes_height)     | bar_height           | :high
  short          | false           | vec2(slim_notes_width, 0) | slim_bar_height      | :corner
}

fn shape_of(window: Vec2) -> Shape {
  lacks_width = window.x < narrow_width
  if window.x < window.y {
    return if lacks_width { :narrow_upright } else { :wide_upright }
  }

  least_height = if lacks_width { short_height_if_narrow } else { short_height }
  if window.y < window.x and window.y < least_height { return :short }
  if lacks_width { :narrow } else { :wide }
}

pub var window_size: Vec2 = vec2(1280, 800)

live shape = shape_of(@window_size)
pub live is_narrow = @shape.is_narrow
pub live controls_height = @shape.controls_height

// The part of the window that the notes and the controls leave free.
pub live free_corner = @shape.free_corner
pub live free_size = room_from(@free_corner)

fn room_from(corner: Vec2) -> Vec2 {
  (@window_size - corner - vec2(0, @controls_height)).max(least_room)
}

pub live lens_glass = place_lens(@window_size)

fn place_lens(window: Vec2) -> Circle {
  radius = max(min(window.x * 0.11, window.y * 0.19), least_lens_radius)
  y = match shape_of(window).lens {
    :low => window.y - radius - room_under_lens
    :high => notes_height + radius - lens_rise
    :corner => radius * 1.2
  }

  Circle { center: vec2(window.x - radius * 1.25, y), radius }
}

// How far across the window the tree stands. With little room, it's between the notes and the lens.
pub live tree_x = if @shape == :short {
  (slim_notes_width + @lens_glass.center.x - @lens_glass.radius) / 2
} else {
  @window_size.x / 2
}

// What the notes leave when they list a board's knots is shared by a lens, at the left, and the
// board that's seen close up.
live close_corner = if @is_narrow {
  vec2(0, @window_size.y * tall_notes_share)
} else {
  @free_corner
}

live close_size = room_from(@close_corner)

pub live mill_glass = {
  radius = min(@close_size.x * 0.19, @close_size.y * 0.22)
  Circle { center: @close_corner + vec2(radius * 1.2, @close_size.y / 2), radius }
}

pub live close_view = {
  beside = vec2(@mill_glass.radius * 2.4, 0)
  Rect { center: @close_corner + (@close_size + beside) / 2, size: @close_size - beside }
}

pub fn resize(size: Vec2) { @window_size = size.max(vec2(1, 1)) }
