// One limb, from its bud to its burial. Lengths are in millimeters, and a "reach" is a distance
// straight out from the pith at the middle of the trunk.

// A limb dies in the spring when it gets less than this percentage of full light.
pub const least_light = 25

// No year's weather is below this percentage.
pub const worst_weather = 72

const years_until_snapping = 11
const snapped_stub_length = 90
const years_to_fill_out = 9

pub table Side | sign: Int {
  left         | -1
  right        | 1
}

// With any less, a young limb in the shade could have no leaves at all.
type Vigor = Size where it >= 16

// `rise` is the limb's slope, and `vigor` is how leafy it is for its age. Both are percentages.
pub data Bud { height: Size, side: Side, rise: Size = 100, vigor: Vigor = 100 }

// A dead limb hangs on for years before it snaps. A stub is what's left by that, or by the saw, and
// `end` is the reach at which it stops.
pub type Life = living | dead(years: Size) | stub(end: Size)

// How firmly the trunk's wood holds a knot.
pub type Grip = tight | loose

// The stretch of a limb that the trunk buried in one year, and the limb's radius at the time.
pub data Collar { from: Size, to: Size, radius: Size, grip: Grip }

// `age` counts only the years in which the limb was alive.
pub type Limb {
  pub readonly bud: Bud,
  pub readonly life: Life = :living,
  pub readonly age: Size = 0,
  pub readonly light: Size = 100,
  pub readonly leaves: Size = 0,
  pub readonly wood: Size = 0,
  pub readonly collars: List<Collar> = [],
  pub readonly sprouted_in: Size,
  pub readonly died_in: Size? = none,
  pub readonly snapped_in: Size? = none,
  pub readonly pruned_in: Size? = none,
}
  // Only a living limb has leaves.
  claim @life is :living or @leaves == 0
  // Its knot runs out from the pith without a gap, and no further than it's buried.
  claim every at, collar in @collars {
    collar.from == (if at == 0 { 0 } else { @collars[at - 1].to })
      and collar.from < collar.to <= (@collars.last()?.to else 0)
  }
  // No part of the knot is thicker than the limb is now.
  claim every collar in @collars { collar.radius * collar.radius <= @wood }
  // A living limb's knot is tight all through.
  claim @life is not :living or every collar in @collars { collar.grip == :tight }
  // A stub's knot stops at its end, and the wood that closes over that end is always loose.
  claim if @life is :stub(end) {
    end > 0 and every collar in @collars {
      collar.to < end or (collar.to == end and collar.grip == :loose)
    }
  }
  // A stub was sawn, or snapped, or both, and no other limb has been.
  claim (@life is :stub(_)) == (@pruned_in is not none or @snapped_in is not none)

pub fn Limb.new(bud: Bud, sprouted_in: Size = 1) -> Limb { Limb { bud, sprouted_in } }

pub fn Limb.radius(self) -> Size {
  claim result * result <= @wood < (result + 1) * (result + 1)
  claim every collar in @collars { collar.radius <= result }

  @wood.isqrt()
}

// The reach up to which the limb is inside the trunk.
pub fn Limb.buried(self) -> Size {
  claim every collar in @collars { collar.to <= result }
  claim result == 0 or any collar in @collars { collar.to == result }

  @collars.last()?.to else 0
}

pub fn Limb.height_at(self, reach: Size) -> Int { @bud.height + reach * @bud.rise / 100 }

pub fn Limb.is_healed(self) -> Bool {
  claim result == (@life == :stub(@buried()))

  // No cut, however clean, heals without a loose knot.
  claim if result { @collars.last()?.grip == :loose }

  @life is :stub(end) and @buried() >= end
}

// A limb fills out quickly at first, and then levels off.
fn usual_leaves(age: Size) -> Size {
  years = min(age, years_to_fill_out)
  4 * years * (2 * years_to_fill_out - years)
}

pub spec fn has_same_dates(a: Limb, b: Limb) -> Bool {
  a.sprouted_in == b.sprouted_in and a.died_in == b.died_in and a.snapped_in == b.snapped_in
}

// Whether `after` has the dates of `before`, and this year's for a death or a snap between the two.
pub spec fn is_dated(before: Limb, after: Limb, year: Size) -> Bool {
  has_died = before.life is :living and after.life is not :living
  has_snapped = before.life is not :stub(_) and after.life is :stub(_)
  after.sprouted_in == before.sprouted_in
    and after.died_in == (if has_died { some(year) } else { before.died_in })
    and after.snapped_in == (if has_snapped { some(year) } else { before.snapped_in })
}

// Begins a year. `light` and `weather` are percentages.
pub fn Limb.leaf_out(edit self, year: Size, light: Size, weather: Size) {
  claim (@life is :living) == (old @life is :living and light >= least_light)
  claim if old @life is :stub(_) { @life == old @life }
  claim @wood == old @wood and @collars == old @collars and @bud == old @bud
  claim @pruned_in == old @pruned_in and is_dated(old self, self, year)

  // A dead limb hangs on for its eleven years, and then snaps to a long stub.
  claim if old @life is :living and light < least_light { @life == :dead(0) }
  claim if old @life is :dead(years) {
    if years < 10 { @life == :dead(years + 1) } else { @life == :stub(@buried() + 90) }
  }

  // Even the weakest limb, in the worst year, has leaves for as long as it lives.
  claim if @life is :living and weather >= worst_weather { @leaves > 0 }

  @light = light
  match @life {
    :living if light >= least_light => {
      @age += 1
      in_full_light = usual_leaves(@age) * @bud.vigor / 100
      @leaves = in_full_light * light * weather / 10_000
    }
    :living => (@life, @leaves, @died_in) = (:dead(0), 0, year)
    :dead(years) if years + 1 < years_until_snapping => @life = :dead(years + 1)
    :dead(_) => (@life, @snapped_in) = (:stub(@buried() + snapped_stub_length), year)
    :stub(_) => {}
  }
}

// Whether `after` is `before` with the trunk grown out to the reach `bark`. What was buried stays
// as it was. The new wood is tight on a living limb and loose on any other, and is clear past a
// stub.
pub spec fn is_wrapped(before: Limb, after: Limb, bark: Int) -> Bool {
  end = if after.life is :stub(stub_end) and stub_end < bark { stub_end } else { bark }
  if end <= before.buried() { return after.collars == before.collars }
  newest = after.collars.last() else return false
  after.collars == before.collars + [newest]
    and newest.from == before.buried()
    and newest.to == end
    and (newest.grip == :tight) == (after.life is :living)
}

// Adds the limb's own share of a year's wood, and buries it as far as the reach `bark`.
pub fn Limb.wrap(edit self, wood: Size, bark: Size) {
  claim is_wrapped(old self, self, bark)
  claim identical(self, Limb { ..old self, wood: @wood, collars: @collars })
  claim @wood == old @wood + wood
  claim every collar in @collars[old @collars.size..] { collar.radius == @radius() }

  @wood += wood
  to = if @life is :stub(end) { min(end, bark) } else { bark }
  if to <= @buried() { return }
  grip: Grip = if @life is :living { :tight } else { :loose }
  @collars.push(Collar { from: @buried(), to, radius: @radius(), grip })
}

// Whether `after` is `before`, sawn off in this year and otherwise just the same.
pub spec fn is_sawn(before: Limb, after: Limb, year: Int) -> Bool {
  after.life is :stub(end)
    and end == before.buried() + 10 + before.radius() / 2
    and after.pruned_in == year
    and has_same_dates(before, after)
    and (after.bud, after.age, after.light) == (before.bud, before.age, before.light)
    and after.wood == before.wood
    and after.collars == before.collars
}

// The reach at which the saw would cut. It has to clear the swelling at the limb's base, so a
// thicker limb leaves a longer stub.
fn Limb.saw_line(self) -> Int { @buried() + 10 + @radius() / 2 }

// A limb has one cut, and the saw misses a snapped stub that the trunk has all but buried.
pub fn Limb.can_be_sawn(self) -> Bool {
  claim if @life is not :stub(_) { result }
  claim if @life is :stub(end) {
    result == (@pruned_in is none and end - @buried() >= 10 + @radius() / 2)
  }

  :stub(end) = @life else return true
  @pruned_in is none and @saw_line() <= end
}

// Saws the limb off, or its snapped stub back, and returns false if it can't be sawn.
pub fn Limb.prune(edit self, year: Size) -> Bool {
  claim result == (old self).can_be_sawn()
  claim @life is :stub(_) and @leaves == 0
  claim @wood == old @wood and @collars == old @collars
  claim @bud == old @bud and (not result or @pruned_in == year)
  claim result or identical(self, old self)
  claim not result or is_sawn(old self, self, year)

  // Even a sawn limb leaves a stub, which stands out by a centimeter and at most half its radius.
  claim if result and @life is :stub(end) { 10 <= end - @buried() <= 10 + @radius() / 2 }

  // The saw never lengthens a stub, nor opens one that has healed.
  claim if old @life is :stub(before) and @life is :stub(after) { after <= before }
  claim if (old self).is_healed() { identical(self, old self) }

  if not @can_be_sawn() { return false }
  (@life, @leaves, @pruned_in) = (:stub(@saw_line()), 0, year)
  true
}
