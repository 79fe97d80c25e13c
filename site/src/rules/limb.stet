// One limb, from its bud to its burial. Lengths are in millimeters, and a "reach" is a distance
// straight out from the pith at the middle of the trunk.

// A limb dies in the spring when it gets less than this percentage of full light.
pub const least_light = 25

const years_until_snapping = 11
const snapped_stub_length = 90
const years_to_fill_out = 9

pub table Side | sign: Int {
  left         | -1
  right        | 1
}

// `rise` is the limb's slope, and `vigor` is how leafy it is for its age. Both are percentages.
pub data Bud { height: Size, side: Side, rise: Size = 100, vigor: Size = 100 }

// A dead limb hangs on for years before it snaps. A stub is what's left by that, or by the saw, and
// `end` is the reach at which it stops.
pub type Life = living | dead(years: Size) | stub(end: Size)

// How firmly the trunk's wood holds a knot.
pub type Grip = tight | loose

// The stretch of a limb that the trunk buried in one year, and the limb's radius at the time.
pub data Collar { from: Size, to: Size, radius: Size, grip: Grip }

// `age` counts only the years in which the limb was alive.
pub type Limb {
  pub readonly bud: Bud,
  pub readonly life: Life = :living,
  pub readonly age: Size = 0,
  pub readonly light: Size = 100,
  pub readonly leaves: Size = 0,
  pub readonly wood: Size = 0,
  pub readonly collars: List<Collar> = [],
  pub readonly pruned_in: Size? = none,
}
  // Only a living limb has leaves.
  claim @life is :living or @leaves == 0

pub fn Limb.new(bud: Bud) -> Limb { Limb { bud } }

pub fn Limb.radius(self) -> Size { @wood.isqrt() }

// The reach up to which the limb is inside the trunk.
pub fn Limb.buried(self) -> Size { @collars.last()?.to else 0 }

pub fn Limb.height_at(self, reach: Size) -> Int { @bud.height + reach * @bud.rise / 100 }

pub fn Limb.is_healed(self) -> Bool { @life is :stub(end) and @buried() >= end }

// A limb fills out quickly at first, and then levels off.
fn usual_leaves(age: Size) -> Size {
  years = min(age, years_to_fill_out)
  4 * years * (2 * years_to_fill_out - years)
}

// Begins a year. `light` and `weather` are percentages.
pub fn Limb.leaf_out(edit self, light: Size, weather: Size) {
  claim (@life is :living) == (old @life is :living and light >= least_light)
  claim if old @life is :stub(_) { @life == old @life }
  claim @wood == old @wood and @collars == old @collars and @bud == old @bud

  @light = light
  match @life {
    :living if light >= least_light => {
      @age += 1
      in_full_light = usual_leaves(@age) * @bud.vigor / 100
      @leaves = in_full_light * light * weather / 10_000
    }
    :living => (@life, @leaves) = (:dead(0), 0)
    :dead(years) if years + 1 < years_until_snapping => @life = :dead(years + 1)
    :dead(_) => @life = :stub(@buried() + snapped_stub_length)
    :stub(_) => {}
  }
}

// Whether `after` is `before` with the trunk grown out to the reach `bark`. What was buried stays
// as it was. The new wood is tight on a living limb and loose on any other, and is clear past a
// stub.
pub spec fn is_wrapped(before: Limb, after: Limb, bark: Int) -> Bool {
  end = if after.life is :stub(stub_end) and stub_end < bark { stub_end } else { bark }
  if end <= before.buried() { return after.collars == before.collars }
  newest = after.collars.last() else return false
  after.collars == before.collars + [newest]
    and newest.from == before.buried()
    and newest.to == end
    and (newest.grip == :tight) == (after.life is :living)
}

// Adds the limb's own share of a year's wood, and buries it as far as the reach `bark`.
pub fn Limb.wrap(edit self, wood: Size, bark: Size) {
  claim is_wrapped(old self, self, bark)
  claim identical(self, Limb { ..old self, wood: @wood, collars: @collars })
  claim @wood == old @wood + wood

  @wood += wood
  to = if @life is :stub(end) { min(end, bark) } else { bark }
  if to <= @buried() { return }
  grip: Grip = if @life is :living { :tight } else { :loose }
  @collars.push(Collar { from: @buried(), to, radius: @radius(), grip })
}

// Saws the limb off, and returns false if it's a stub already. The saw has to clear the swelling at
// the limb's base, so a thicker limb leaves a longer stub.
pub fn Limb.prune(edit self, year: Size) -> Bool {
  claim result == (old @life is not :stub(_))
  claim @life is :stub(_) and @leaves == 0
  claim @wood == old @wood and @collars == old @collars
  claim result or identical(self, old self)

  if @life is :stub(_) { return false }
  end = @buried() + 10 + @radius() / 2
  (@life, @leaves, @pruned_in) = (:stub(end), 0, year)
  true
}
