// A limb as it looks at one moment. Its reaches are widened as the trunk is.
import shading { Vec2, direction, exp, mix, sin, sqrt, vec2 }
import ../rules/limb { Limb }
import ./paint { chance }
import ./rings { meters, widening }

pub const twig_count = 12

const bark_thickness: F32 = 0.012

// `number` is the limb's place in the tree's list. It's tight up to the reach `tight_to`, comes out
// of the trunk at `bark`, and stops at `end`. `vitality` falls from 1 to 0 after it dies.
pub data Bough {
  number: F32,
  side: F32,
  foot: F32,
  slope: F32,
  radius: F32,
  tight_to: F32 = 0,
  bark: F32 = 0,
  end: F32,
  bend: F32 = 0,
  vitality: F32 = 1,
  light: F32 = 1,
  leaves: F32,
  falling_for: F32 = 0,
  opacity: F32 = 1,
}

fn reach(millimeters: Int) -> F32 { meters(millimeters) * widening }

// `to_come` is how much of this year's growth hasn't appeared yet.
pub fn Bough.of(branch: Limb, number: Size, to_come: F32, time: F32) -> Bough {
  slope = F32(branch.bud.rise) / 100 / widening
  (bark, radius) = base_of(branch, to_come)
  years_lived = F32(branch.age) - (if branch.life is :living { to_come } else { 0 })
  vitality = vitality_of(branch, to_come)
  fullness = (1 - exp(-years_lived / 5)) * (0.35 + sqrt(F32(branch.bud.vigor) / 100))
  length = fullness * (1.8 + years_lived * 0.03) * mix(0.55, 1, vitality)
  end = if branch.life is :stub(cut) { reach(cut) } else { bark + length / sqrt(1 + slope * slope) }
  last_tight = branch.collars.last_where(collar => collar.grip == :tight)
  breeze = sin(time * 1.1 + F32(number) * 0.7) * 0.012 * vitality
  Bough {
    number: F32(number),
    side: F32(branch.bud.side.sign),
    foot: meters(branch.bud.height),
    slope,
    radius,
    tight_to: if branch.life is :living { end } else { reach(last_tight?.to else 0) },
    bark,
    end,
    bend: 0.6 * exp(-years_lived / 2.5) - 0.1 + breeze,
    vitality,
    light: F32(branch.light) / 100,
    leaves: F32(branch.leaves),
  }
}

// The reach at which a limb leaves the trunk, and its radius there.
fn base_of(branch: Limb, to_come: F32) -> (F32, F32) {
  newest = branch.collars.last() else return (0, 0)
  radius_before = branch.collars.get(branch.collars.size - 2)?.radius else 0
  lag: F32 = if branch.is_healed() { 0 } else { to_come }
  bark = mix(reach(newest.to), reach(newest.from), lag)
  (bark, mix(meters(newest.radius), meters(radius_before), lag))
}

fn vitality_of(branch: Limb, to_come: F32) -> F32 {
  match branch.life {
    :living => 1
    :dead(years) => exp(-(F32(years) + 1 - to_come) / 4)
    :stub(_) => 0
  }
}

// The shoot at the top of the trunk.
pub fn Bough.leader(height: F32, leaves: F32) -> Bough {
  end = 0.012 + height * 0.004
  Bough { number: 99, side: 1, foot: height - 0.25, slope: 20, radius: 0.004, end, leaves }
}

pub fn Bough.is_stub(self) -> Bool { @vitality == 0 }

// What's left of the limb on a felled trunk.
pub fn Bough.trimmed(self) -> Bough {
  Bough { ..self, end: min(@end, @bark + @radius * 1.5 + 0.05), vitality: 0, leaves: 0 }
}

// How far the limb stands out from the trunk.
pub fn Bough.length(self) -> F32 { (@end - @bark) * sqrt(1 + @slope * @slope) }

// The middle of the limb at this reach. It's straight inside the trunk, and bends and kinks
// outside.
pub fn Bough.center_at(self, out: F32) -> Vec2 {
  free = max(out - @bark, 0)
  kink = sin(out * 4.2 + @number * 2.3) * 0.06 * shading.smoothstep(0.1, 0.9, free)
  vec2(out * @side, @foot + out * @slope + free * free * @bend + kink)
}

// `along` runs from 0 at the bark to 1 at the tip.
pub fn Bough.point(self, along: F32) -> Vec2 { @carried(@center_at(mix(@bark, @end, along))) }

// The limb's radius there, with its bark. A stub doesn't taper.
pub fn Bough.girth(self, along: F32) -> F32 {
  if @is_stub() { return @radius + bark_thickness }
  mix(@radius + bark_thickness, 0.004 + (1 - @vitality) * @radius * 0.25, along)
}

// Where a part of the limb has got to since it came off. It tips outward, and lands flat.
fn Bough.carried(self, at: Vec2) -> Vec2 {
  butt = vec2(@bark * @side, @foot + @bark * @slope)
  progress = shading.saturate(@falling_for / sqrt(max(butt.y, 0.1) / 2.5))
  tilt = direction(-@side * (@slope + @bend * (@end - @bark)).atan() * progress)
  butt + (at - butt).rotate(tilt) + vec2(@side * 0.35, (0.1 - butt.y) * progress) * progress
}

// Moves a limb that has come off. It lies in the grass for a moment, and then fades away.
pub fn Bough.fall(edit self, seconds: F32) {
  @falling_for += seconds
  @opacity = shading.smoothstep(3.5, 2.2, @falling_for)
}

// Where a twig starts and ends. They alternate above and below, and get shorter toward the tip.
pub fn Bough.twig(self, which: F32) -> (Vec2, Vec2) {
  item = @number * twig_count + which
  along = 0.16 + 0.82 * (which + chance(item, 0)) / twig_count
  start = @point(along)
  ahead = (@point(along + 0.05) - start).normalize_or_zero()
  turn = (shading.modulo(which, 2) * 2 - 1) * (0.4 + chance(item, 1) * 0.55)
  length = @length() * (0.42 - along * 0.26) * (0.6 + chance(item, 2) * 0.6)

  // A dead limb drops its twigs one by one.
  kept = shading.smoothstep(0, 0.1, @vitality + 0.2 - chance(item, 3))
  (start, start + ahead.rotate(direction(turn)) * (length * kept))
}

// How far a place is from the limb, which is 0 anywhere on it. Twigs count as a little further
// off than they are, so that they never hide another limb that they cross.
pub fn Bough.distance_to(self, at: Vec2) -> F32 {
  var nearest = distance_to_stick(at, @center_at(0), @point(0), 0, @radius)
  for k in 0..twig_count {
    (near, far) = (F32(k) / twig_count, F32(k + 1) / twig_count)
    to_limb = distance_to_stick(at, @point(near), @point(far), @girth(near), @girth(far))
    (fork, tip) = @twig(F32(k))
    nearest = min(nearest, min(to_limb, distance_to_stick(at, fork, tip, 0, 0) + 0.06))
  }

  nearest
}

fn distance_to_stick(at: Vec2, from: Vec2, to: Vec2, from_radius: F32, to_radius: F32) -> F32 {
  along = shading.saturate((at - from).dot(to - from) / max((to - from).length_squared(), 0.000001))
  max((at - from.mix(to, along)).length() - mix(from_radius, to_radius, along), 0)
}
