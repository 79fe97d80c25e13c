// Stands boards side by side on shelves, as large as will fit.
import shading { Vec2, vec2 }
import ./paint { Rect }

pub const gap: F32 = 0.06
const largest_scale: F32 = 2.5

// The room under each row for its shelf and its price tags.
const shelf_room: F32 = 0.42

// `places` has a rectangle for each board, in order.
pub data Rack { places: List<Rect>, shelves: List<Rect> }

// Tries longer and longer shelves, and keeps the length that lets the boards be largest. It only
// tries the shortest for each number of rows, so that the rows are even.
pub fn arrange(sizes: [Vec2], wall: Rect) -> Rack {
  var best = List<List<Vec2>>(), best_scale: F32 = 0
  var length: F32 = 0, fewest_rows = sizes.size + 1
  while fewest_rows > 1 {
    length += 0.2
    rows = rows_of(sizes, length)
    if rows.size >= fewest_rows { continue }
    fewest_rows = rows.size
    widest = rows.map(row => width_of(row)).max() else length
    scale = min(min(wall.size.x / widest, wall.size.y / height_of(rows)), largest_scale)
    if scale >= best_scale { (best, best_scale) = (rows, scale) }
  }

  hang(best, wall.center, best_scale)
}

fn rows_of(sizes: [Vec2], width: F32) -> List<List<Vec2>> {
  var rows = List<List<Vec2>>()
  for size in sizes {
    has_room = rows.last() is some(row) and width_of(row) + size.x + gap <= width
    if has_room { rows[rows.size - 1].push(size) } else { rows.push([size]) }
  }

  rows
}

fn width_of(row: [Vec2]) -> F32 { row.sum(size => size.x + gap) }
fn tallest(row: [Vec2]) -> F32 { row.map(size => size.y).max() else 0 }
fn height_of(rows: [List<Vec2>]) -> F32 { rows.sum(row => tallest(row) + shelf_room) }

fn hang(rows: [List<Vec2>], center: Vec2, scale: F32) -> Rack {
  var rack = Rack { places: [], shelves: [] }, y = height_of(rows) / 2
  for row in rows {
    y -= tallest(row)
    var x = -width_of(row) / 2
    for size in row {
      middle = vec2(x + gap / 2, y) + size / 2
      rack.places.push(Rect { center: center + middle * scale, size: size * scale })
      x += size.x + gap
    }

    rack.shelves.push(Rect {
      center: center + vec2(0, y - 0.035) * scale,
      size: vec2(width_of(row) + 0.1, 0.07) * scale,
    })

    y -= shelf_room
  }

  rack
}

test "every board gets a place on the wall, and none covers another" (
  drawn: List<(u8, u8)>,
  across: u8,
  up: u8,
) {
  sizes = drawn.map(((width, length)) => vec2(0.2 + F32(width) / 700, 1.2 + F32(length) / 210))
  wall = Rect { center: vec2(7, 4), size: vec2(1 + F32(across) / 10, 1 + F32(up) / 10) }
  places = arrange(sizes, wall).places
  expect places.size == sizes.size
  for at, place in places {
    expect wall.depth_at(place.center + place.size / 2) > -0.001
    expect wall.depth_at(place.center - place.size / 2) > -0.001
    for other in places[..at] {
      expect Rect { center: other.center, size: other.size + place.size }.depth_at(place.center) < 0
    }
  }
}
