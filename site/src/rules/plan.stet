// The pruning plan, which gives each limb one year or no cut. A limb is known here by its place in
// the tree's list, which starts at 0.
import json { Json }

pub const first_year = 6
pub const last_year = 40

pub type Year = Size where first_year <= it <= last_year

pub type Plan { pub readonly cuts: Map<Size, Year> }
pub Plan is Json

pub fn Plan.new() -> Plan {
  claim every which: Size { result.year_of(which) is none }

  Plan { cuts: Map() }
}

pub fn Plan.year_of(self, which: Size) -> Year? { @cuts.get(which) }

// Sets, moves or removes one limb's cut.
pub fn Plan.set(edit self, which: Size, year: Year?) {
  claim @year_of(which) == year
  claim every other: Size {
    other == which or @year_of(other) == (old self).year_of(other)
  }

  if year is some(wanted) { @cuts[which] = wanted } else { @cuts.swap_remove(which) }
}

// Whether a limb's cut is for this year or an earlier one.
pub fn Plan.is_due(self, which: Size, year: Int) -> Bool {
  @year_of(which) is some(asked) and asked <= year
}
