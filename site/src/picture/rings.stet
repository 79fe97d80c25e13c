// The trunk's outline in each year, in a form from which a shader can tell the age of any wood.
import gpu
import shading { floor, mix }
import ../rules/tree { Ring, Tree, level_count, level_height }

// The standing trunk is drawn this many times too wide, so that its rings can be seen.
pub const widening: F32 = 2.5

pub fn meters(millimeters: Int) -> F32 { F32(millimeters) / 1000 }

// `radii` has a row for each year, starting with the seed's. `age` is how much of that has grown in
// the picture so far, and so has a fraction.
pub data Rings { radii: gpu.Buffer<F32>, age: F32 }

// The `year` in which some wood was grown, with a fraction, and the `spacing` of the rings there.
pub data Growth { year: F32, spacing: F32 }

// The cells for `Rings.radii`, in meters.
pub fn outlines(grown: Tree) -> List<F32> {
  seed = Ring { leaves: 0, height: 0, radii: List.filled(level_count, 0) }
  outline(seed) + grown.rings.flat_map(outline)
}

// The rules' trunk has a step at each limb, which this smooths. Above the tip the radius goes on
// down past zero, so that a blend of two years has its tip between theirs.
fn outline(ring: Ring) -> List<F32> {
  List.filled_by(level_count, level => {
    var sum = 0
    for offset in -3..=3 {
      sum += ring.radii[(level + offset).clamp(0, level_count - 1)] * (4 - offset.abs())
    }

    min(meters(sum) / 16, meters(ring.height - level * level_height) * 0.12)
  })
}

pub fn Rings.new(cells: [F32], age: F32) -> Rings { Rings { radii: gpu.Buffer.of(cells), age } }

fn Rings.radius_in(self, year: F32, height: F32) -> F32 {
  level = shading.clamp(height * (1000 / level_height), 0, level_count - 2)
  cell = (year * level_count + floor(level)).to_int_clamped(0, 1_000_000)
  mix(@radii.items()[cell], @radii.items()[cell + 1], level - floor(level))
}

pub fn Rings.radius(self, height: F32) -> F32 {
  year = @age.ceil() - 1
  mix(@radius_in(year, height), @radius_in(year + 1, height), @age - year)
}

// Finds the ring by a binary search of the first 64 years.
pub fn Rings.growth_at(self, radius: F32, height: F32) -> Growth {
  var year: F32 = 0, stride: F32 = 32
  while stride >= 1 {
    if year + stride < @age and @radius_in(year + stride, height) < radius { year += stride }
    stride /= 2
  }

  inner = @radius_in(year, height)
  spacing = max(@radius_in(year + 1, height) - inner, 0.0001)
  Growth { year: year + shading.saturate((radius - inner) / spacing), spacing }
}
