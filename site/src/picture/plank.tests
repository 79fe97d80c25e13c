import ../rules/grower { Grower }
import ../rules/sawmill

// Hangs boards at their true size, each just as high as it grew.
fn hung(boards: [Board]) -> Planks {
  var wall = Planks()
  for sawn in boards {
    size = vec2(meters(sawn.width), meters(sawn.slot.length()))
    wall.add(sawn, Rect { center: vec2(0, meters(sawn.slot.bottom * 100) + size.y / 2), size }, 9)
  }

  wall
}

// The color of a place on the wall, if the wood were white, or none if it's off this board.
fn Planks.look(self, which: Size, at: Vec2) -> Rgb? {
  plank = @planks[which]
  if plank.outline().depth_at(at) < 0 { return none }
  plank.with_knots(shading.white, plank.source_of(at).0, @knots, 0.0001)
}

fn is_bark(color: Rgb) -> Bool { color.r < 0.07 }

// For each way out of a knot that stays on its board, whether it crosses bark at the knot's rim.
fn Planks.rim(self, which: Size, knot: FaceKnot) -> List<Bool> {
  List.filled_by(12, k => shading.direction((F32(k) + 0.5) * 0.5236)).filter_map(way => {
    step = way * vec2(0.8, 1) * knot.radius
    colors = List.filled_by(6, k => @look(which, knot.center + step * (0.85 + F32(k) * 0.05)))
    if colors.has(none) { none } else { colors.any(it => it is some(color) and is_bark(color)) }
  })
}

test "the knots that show on every board's face agree with its grade" (grower: Grower) {
  boards = sawmill.saw(grower.springs()[40])
  wall = hung(boards)
  for which, sawn in boards {
    plank = wall.planks[which]
    knots = wall.knots[plank.first_knot..plank.end_knot]
    expect knots.map(it => it.center.y) == sawn.knots.map(it => meters(it.height))

    var ringed = 0
    for knot in knots {
      toward_middle = (plank.place.center - knot.center).normalize_or_zero() * knot.radius / 2
      expect wall.look(which, knot.center + toward_middle) is some(color) and color.b < 0.2
      rim = wall.rim(which, knot)
      expect rim.size >= 6
      if rim.count(it => it) * 2 > rim.size { ringed += 1 }
    }

    expect sawn.grade() == match ringed {
      0 => if knots.is_empty() { :clear } else { :sound }
      1 => :rustic
      else => :crate
    }
  }
}

test "a board's face shows nothing of the other boards' knots" (grower: Grower) {
  boards = sawmill.saw(grower.springs()[40])
  wall = hung(boards)
  for which, sawn in boards {
    own = sawn.knots.map(it => (meters(it.height), meters(max(it.radius, 8))))
    for other in wall.knots {
      if own.any(((height, radius)) => abs(height - other.center.y) < radius * 2.1) { continue }
      expect (wall.look(which, other.center) else shading.white) == shading.white
    }
  }
}
