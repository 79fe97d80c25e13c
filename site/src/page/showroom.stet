// The harvest's timetable, where its boards hang, and their price tags.
import shading { vec2 }
import ../layout
import ../picture/plank { Planks }
import ../picture/rack
import ../picture/rings { meters }
import ../rules/board { Board }
import ../session
import ../viewpoint
import ./inspector

// These are in seconds since the tree was felled.
const sawing_starts: F32 = 2
const sawing_ends: F32 = 4.5
const between_boards: F32 = 0.16

// These are in pixels. A tag's height includes the space above and below it, and goes with
// style.css.
const tag_height: F32 = 22
const between_tags: F32 = 2

fn tag_width(sawn: Board) -> F32 { 10 + 6.5 * F32("{sawn.price()}".size) }

live seconds = session.seconds_since_felling
live sizes = session.boards.map(it => vec2(meters(it.width), meters(it.slot.length())))

live tags = rack.Tags {
  widths: session.boards.map(it => (tag_width(it) + between_tags) * viewpoint.in_sawmill.pixel),
  height: tag_height * viewpoint.in_sawmill.pixel,
}

pub live shelving = rack.arrange(@sizes, @tags, viewpoint.free_wall)

pub live saw_height =
  meters(session.standing.height) * (sawing_ends - @seconds) / (sawing_ends - sawing_starts)

fn seconds_out(which: Int) -> F32 { @seconds - sawing_ends - 0.4 - F32(which) * between_boards }

// How many boards have reached the wall.
pub live hanging_count =
  ((seconds_out(0) - plank.flight_time) / between_boards + 1).to_int_clamped(0, session.boards.size)

pub fn planks() -> Planks {
  var out = Planks()
  for which, sawn in session.boards {
    if seconds_out(which) > 0 { out.add(sawn, @shelving.places[which], seconds_out(which)) }
  }

  out
}

pub view PriceTags() {
  // On its way here, the camera may be too far off for the tags to fit between the rows.
  if viewpoint.indoors < 1 { return }

  (camera, glass) = (viewpoint.current(), layout.mill_glass)

  for which, sawn in session.boards[..@hanging_count] key which {
    (place, width) = (@shelving.places[which], tag_width(sawn))
    if @shelving.tag_rooms[which].size.x < (width + between_tags / 2) * camera.pixel { continue }
    at = camera.to_screen(vec2(place.center.x, place.bottom()))
    if inspector.shows_lens and (at - glass.center).length() < glass.radius + width { continue }
    <span
      class="tag grade-{sawn.grade().name}"
      style.left="{at.x}px"
      style.top="{at.y}px"
      style.width="{width}px"
    >
      "£{sawn.price()}"
    </span>
  }
}
