// Stands boards side by side on shelves, as large as will fit.
import shading { Vec2, vec2 }
import ./paint { Rect }

pub const gap: F32 = 0.06
const largest_scale: F32 = 2.5

// The room under each row for its shelf, unless its price tags need more.
const shelf_room: F32 = 0.42

// The room that each board's price tag needs. Unlike a board, a tag can't be made smaller.
pub data Tags { widths: List<F32>, height: F32 }

// `places` has a rectangle for each board, in order, and `tag_rooms` has the space under it that's
// its own. That may be too narrow for its tag, but is never too low.
pub data Rack { places: List<Rect>, tag_rooms: List<Rect>, shelves: List<Rect> }

// Tries longer and longer shelves, and keeps the length that lets the boards be largest. It only
// tries the shortest for each number of rows, so that the rows are even.
pub fn arrange(sizes: [Vec2], tags: Tags, wall: Rect) -> Rack {
  require tags.widths.size == sizes.size

  var best = List<List<Vec2>>(), best_scale: F32 = 0
  var length: F32 = 0, fewest_rows = sizes.size + 1
  while fewest_rows > 1 {
    length += 0.2
    rows = rows_of(sizes, length)
    if rows.size >= fewest_rows { continue }
    fewest_rows = rows.size
    widest = rows.map(row => width_of(row)).max() else length
    between_tags = (wall.size.y - F32(rows.size) * tags.height) / rows.sum(row => tallest(row))
    upright = min(wall.size.y / height_of(rows), between_tags)
    scale = min(min(wall.size.x / widest, upright), largest_scale)
    if scale >= best_scale { (best, best_scale) = (rows, scale) }
  }

  hang(best, tags, wall, best_scale)
}

fn rows_of(sizes: [Vec2], width: F32) -> List<List<Vec2>> {
  var rows = List<List<Vec2>>()
  for size in sizes {
    has_room = rows.last() is some(row) and width_of(row) + size.x + gap <= width
    if has_room { rows[rows.size - 1].push(size) } else { rows.push([size]) }
  }

  rows
}

fn width_of(row: [Vec2]) -> F32 { row.sum(size => size.x + gap) }
fn tallest(row: [Vec2]) -> F32 { row.map(size => size.y).max() else 0 }
fn height_of(rows: [List<Vec2>]) -> F32 { rows.sum(row => tallest(row) + shelf_room) }

fn hang(rows: [List<Vec2>], tags: Tags, wall: Rect, scale: F32) -> Rack {
  below = max(shelf_room * scale, tags.height)
  var rack = Rack { places: [], tag_rooms: [], shelves: [] }
  var y = wall.center.y + rows.sum(row => tallest(row) * scale + below) / 2
  for row in rows {
    y -= tallest(row) * scale
    widths = row.map(size => (size.x + gap) * scale)
    rooms = spread(widths, tags.widths[rack.places.size..], wall.size.x)
    var x = wall.center.x - rooms.sum() / 2
    for at, room in rooms {
      (middle, size) = (x + room / 2, row[at] * scale)
      rack.places.push(Rect { center: vec2(middle, y + size.y / 2), size })
      rack.tag_rooms.push(Rect { center: vec2(middle, y - below / 2), size: vec2(room, below) })
      x += room
    }

    rack.shelves.push(Rect {
      center: vec2(wall.center.x, y - 0.035 * scale),
      size: vec2(rooms.sum() + 0.1 * scale, 0.07 * scale),
    })

    y -= below
  }

  rack
}

// Widens the boards' rooms to fit their tags, first to last, as far as the wall allows.
fn spread(take rooms: List<F32>, tag_widths: [F32], wall_width: F32) -> List<F32> {
  var spare = wall_width - rooms.sum()
  for at in 0..rooms.size {
    lacking = tag_widths[at] - rooms[at]
    if 0 < lacking <= spare { (rooms[at], spare) = (tag_widths[at], spare - lacking) }
  }

  rooms
}

// This is negative if the two are apart.
fn overlap(a: Rect, b: Rect) -> F32 {
  Rect { center: a.center, size: a.size + b.size }.depth_at(b.center)
}

test "every board and every tag gets a place on the wall, and none covers another" (
  drawn: List<(u8, u8)>,
  across: u8,
  up: u8,
  tag_size: u8,
) {
  sizes = drawn.map(((width, length)) => vec2(0.2 + F32(width) / 700, 1.2 + F32(length) / 210))
  wall = Rect { center: vec2(7, 4), size: vec2(1 + F32(across) / 10, 1 + F32(up) / 10) }
  tags = Tags {
    widths: drawn.map(((width, _)) => F32(tag_size) * F32(2 + width % 3) / 600),
    height: F32(tag_size) / 300,
  }

  Rack { places, tag_rooms, .. } = arrange(sizes, tags, wall)
  expect places.size == sizes.size and tag_rooms.size == sizes.size
  for place in places + tag_rooms {
    expect wall.depth_at(place.center + place.size / 2) > -0.001
    expect wall.depth_at(place.center - place.size / 2) > -0.001
  }

  for at, place in places {
    for other in places[..at] { expect overlap(other, place) < 0 }
    room = tag_rooms[at]
    expect room.size.y >= tags.height and room.center.x == place.center.x
    expect places.all(other => overlap(other, room) < 0.0001)
    expect tag_rooms[..at].all(other => overlap(other, room) < 0.0001)
  }
}
