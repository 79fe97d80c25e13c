import ../rules/grower { Grower }
import ../rules/sawmill
import ./rings { Rings }

test "the boards are marked apart from each other, and inside the trunk that's drawn" (
  grower: Grower,
  age: u8,
) {
  felled = grower.springs()[40 - age % 35]
  drawn = Rings(rings.outlines(felled), F32(felled.age()))
  places = sawmill.saw(felled).map(it => place_in_section(it.slot))
  for at, place in places {
    // The picture smooths the trunk's steps, so a corner may be drawn in the bark, but not past it.
    bark = drawn.radius(place.center.y + place.size.y / 2) * widening * 1.04 + 0.012
    expect shading.abs(place.center.x) + place.size.x / 2 < bark
    for other in places[..at] {
      both = Rect { center: other.center, size: other.size + place.size }
      expect both.depth_at(place.center) < 0.0001
    }
  }
}
