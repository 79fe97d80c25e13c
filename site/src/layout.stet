// How the window is shared out, in the page's pixels. These sizes go with those in style.css.
import shading { Vec2, vec2 }
import ./picture/lens { Circle }
import ./picture/paint { Rect }

// In a window that's narrower than this, the notes run along the top instead of down the side.
const narrow_width: F32 = 800
const notes_width: F32 = 280
const notes_height: F32 = 190

// In a short sideways window, slim notes run down the side, and the controls take one row.
const slim_notes_width: F32 = 216

pub var window_size: Vec2 = vec2(1280, 800)

fn is_short(window: Vec2) -> Bool {
  window.y < window.x and window.y < (if window.x < narrow_width { 600 } else { 500 })
}

live is_sideways = is_short(@window_size)
pub live is_narrow = @window_size.x < narrow_width and not @is_sideways
pub live controls_height: F32 = if @is_sideways { 68 } else { 120 }

// The part of the window that the notes and the controls leave free.
pub live free_corner: Vec2 = if @is_narrow {
  vec2(0, notes_height)
} else {
  vec2(if @is_sideways { slim_notes_width } else { notes_width }, 0)
}

pub live free_size = (@window_size - @free_corner - vec2(0, @controls_height)).max(vec2(100, 100))

pub live lens_glass = place_lens(@window_size)

fn place_lens(window: Vec2) -> Circle {
  radius = max(min(window.x * 0.11, window.y * 0.19), 52)

  // On a phone the lens has to cover something, so it keeps clear of the limbs that get pruned.
  y = if window.x < window.y {
    notes_height + radius - 20
  } else if is_short(window) {
    radius * 1.2
  } else {
    window.y - radius - 190
  }

  Circle { center: vec2(window.x - radius * 1.25, y), radius }
}

// How far across the window the tree stands. With little room, it's between the notes and the lens.
pub live tree_x = if @is_sideways {
  (slim_notes_width + @lens_glass.center.x - @lens_glass.radius) / 2
} else {
  @window_size.x / 2
}

// A board's knots make the notes taller. What they leave is shared by a lens, at the left, and the
// board that's seen close up.
live close_corner = if @is_narrow { vec2(0, @window_size.y * 0.43) } else { @free_corner }
live close_size = (@window_size - @close_corner - vec2(0, @controls_height)).max(vec2(100, 100))

pub live mill_glass = {
  radius = min(@close_size.x * 0.19, @close_size.y * 0.22)
  Circle { center: @close_corner + vec2(radius * 1.2, @close_size.y / 2), radius }
}

pub live close_view = {
  beside = vec2(@mill_glass.radius * 2.4, 0)
  Rect { center: @close_corner + (@close_size + beside) / 2, size: @close_size - beside }
}

pub fn resize(size: Vec2) { @window_size = size.max(vec2(1, 1)) }
