// The harvest's timetable, where its boards hang, and their price tags.
import shading { vec2 }
import ../picture/plank { Planks }
import ../picture/rack
import ../picture/rings { meters }
import ../session
import ../viewpoint

// These are in seconds since the tree was felled.
const sawing_starts: F32 = 2
const sawing_ends: F32 = 4.5
const between_boards: F32 = 0.16

// A price tag needs a board that's this many pixels wide.
const narrowest_tag: F32 = 17

live seconds = session.seconds_since_felling
live sizes = session.boards.map(it => vec2(meters(it.width), meters(it.slot.length())))

pub live shelving = rack.arrange(@sizes, viewpoint.free_wall)

pub live saw_height =
  meters(session.standing.height) * (sawing_ends - @seconds) / (sawing_ends - sawing_starts)

fn seconds_out(which: Int) -> F32 { @seconds - sawing_ends - 0.4 - F32(which) * between_boards }

// How many boards have reached the wall.
pub live hanging_count =
  ((seconds_out(0) - plank.flight_time) / between_boards + 1).to_int_clamped(0, session.boards.size)

pub fn planks() -> Planks {
  var out = Planks()
  for which, sawn in session.boards {
    if seconds_out(which) > 0 { out.add(sawn, @shelving.places[which], seconds_out(which)) }
  }

  out
}

pub view PriceTags() {
  camera = viewpoint.current()

  for which, sawn in session.boards[..@hanging_count] key which {
    place = @shelving.places[which]
    if place.size.x < narrowest_tag * camera.pixel { continue }
    at = camera.to_screen(vec2(place.center.x, place.bottom()))
    <span class="tag grade-{sawn.grade().name}" style.left="{at.x}px" style.top="{at.y}px">
      "£{sawn.price()}"
    </span>
  }
}
