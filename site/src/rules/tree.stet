// A tree that grows a year at a time. Its trunk is a stack of short levels, and an amount of wood
// is measured as the square of the radius that it would give to one level.
import ./fortune
import ./limb { Bud, Limb }
import ./shares

part proofs/tree

pub const level_height = 100
pub const level_count = 96
pub const wood_per_leaf = 110

// The leading shoot can't be pruned, so every tree keeps these leaves.
pub const leader_leaves = 30

const greatest_height = level_count * level_height

// What one year left behind: the leaves that made its wood, and the trunk's shape afterward.
pub data Ring { leaves: Size, height: Size, radii: List<Size> }

// `trunk` has the wood in each level. It runs from the ground up, as `buds` and `limbs` do.
pub type Tree {
  pub readonly seed: u32,
  pub readonly buds: List<Bud>,
  pub readonly height: Size = 0,
  trunk: List<Size>,
  pub readonly limbs: List<Limb> = [],
  pub readonly rings: List<Ring> = [],
}
  claim @trunk.size == level_count and @height <= greatest_height
  // The tree holds all the wood that its leaves have ever made, and no other.
  claim @trunk.sum() + @limbs.sum(wood_of) == @rings.sum(ring => ring.leaves) * wood_per_leaf
  // The newest ring is the outside of the trunk that gets sawn, and each ring lies within the next.
  claim if @rings.last() is some(ring) { ring.height == @height and measures(ring.radii, @trunk) }
  claim every ring in @rings { ring.radii.size == level_count }
  claim every year in 1..@rings.size { lies_within(@rings[year - 1], @rings[year]) }
  // Each limb is buried just as far as the bark, unless its stub ends before that.
  claim every branch in @limbs {
    @rings.last() is some(ring) and meets_bark(branch, ring.radii)
  }
  // Every limb has a knot, even in its first year.
  claim every branch in @limbs { branch.buried() > 0 }
  // Every living limb has leaves, so none is free to cut.
  claim every branch in @limbs { is_leafy(branch) }

// Whether these are the radii of this wood, to the millimeter below.
spec fn measures(radii: [Size], trunk: [Size]) -> Bool {
  radii.size == trunk.size and every level, radius in radii {
    radius * radius <= trunk[level] < (radius + 1) * (radius + 1)
  }
}

spec fn lies_within(inner: Ring, outer: Ring) -> Bool {
  inner.height <= outer.height
    and inner.radii.size == outer.radii.size
    and every level, radius in inner.radii { radius <= outer.radii[level] }
}

// Whether the line along the middle of a limb is inside the trunk at this reach.
spec fn is_inside(bud: Bud, reach: Int, radii: [Size]) -> Bool {
  level = (bud.height + reach * bud.rise / 100) / level_height
  0 <= level < radii.size and reach < radii[level]
}

spec fn is_covered(branch: Limb, radii: [Size]) -> Bool {
  every reach in 0..branch.buried() { is_inside(branch.bud, reach, radii) }
}

spec fn meets_bark(branch: Limb, radii: [Size]) -> Bool {
  is_covered(branch, radii)
    and (branch.is_healed() or not is_inside(branch.bud, branch.buried(), radii))
}

spec fn is_leafy(branch: Limb) -> Bool { branch.life is not :living or branch.leaves > 0 }

fn wood_of(branch: Limb) -> Int { branch.wood }

fn leaves_on(limbs: [Limb]) -> Int { leader_leaves + limbs.sum(branch => branch.leaves) }

pub fn Tree.new(seed: u32) -> Tree {
  claim result.seed == seed and result.rings.is_empty() and result.limbs.is_empty()

  Tree { seed, buds: fortune.buds(seed, greatest_height), trunk: List.filled(level_count, 0) }
}

// A tree that nobody has pruned.
pub fn Tree.wild(seed: u32, years: Int) -> Tree {
  var grown = Tree(seed)
  for _ in 0..years { grown.grow() }
  grown
}

pub fn Tree.age(self) -> Size { @rings.size }

pub fn Tree.leaves(self) -> Int {
  claim result == leader_leaves + @limbs.sum(branch => branch.leaves) and result > 0

  leaves_on(@limbs)
}

pub fn Tree.wood(self) -> Int { @trunk.sum() + @limbs.sum(wood_of) }

// The trunk as the mill sees it.
pub fn Tree.radii(self) -> List<Size> {
  claim measures(result, @trunk)
  claim if @rings.last() is some(ring) { result == ring.radii }

  radii_of(@trunk)
}

fn radii_of(trunk: [Size]) -> List<Size> { trunk.map(wood => wood.isqrt()) }

// The reach at which a limb comes out of the trunk. It climbs as it goes, so it may have left the
// level that it came out of last year.
fn bark_around(branch: Limb, radii: [Size]) -> Size {
  claim result >= branch.buried() and not is_inside(branch.bud, result, radii)
  claim every reach in branch.buried()..result { is_inside(branch.bud, reach, radii) }

  var reach = branch.buried()
  while radii.get(branch.height_at(reach) / level_height) is some(radius) and reach < radius {
    decreases (1 << 56) - reach

    reach += 1
  }

  reach
}

pub fn Tree.grow(edit self) {
  // A year's wood is set by the leaves that the tree has, and all of it is laid down.
  claim @wood() == old @wood() + @leaves() * wood_per_leaf

  // The year adds one ring, which records its leaves, and the older rings stay as they were.
  claim @rings.last() is some(ring)
    and @rings == old @rings + [ring]
    and ring.leaves == leader_leaves + @limbs.sum(branch => branch.leaves)
  claim @seed == old @seed

  // No part of the trunk ever gets thinner.
  claim every level in 0..level_count { @trunk[level] >= (old @trunk)[level] }

  // The new sleeve covers the whole trunk, and none of it hangs in the air above the tip.
  claim every level in 0..level_count {
    (@trunk[level] > (old @trunk)[level]) == (level * level_height < @height)
  }

  // The year's stretch of each knot is tight if its limb is alive, and loose if it isn't. Tree's
  // own claim says where that stretch ends.
  claim @limbs.size >= old @limbs.size
  claim every at, before in old @limbs {
    @limbs[at].bud == before.bud and limb.is_wrapped(before, @limbs[at], @limbs[at].buried())
  }

  claim every at in old @limbs.size..@limbs.size {
    every collar in @limbs[at].collars { (collar.grip == :tight) == (@limbs[at].life is :living) }
  }

  // A limb that has died, or been sawn off, never feeds the tree again.
  claim every at, before in old @limbs { before.life is :living or @limbs[at].life is not :living }

  // None of the year's wood is lost on a dead limb or a stub.
  claim every at, before in old @limbs {
    @limbs[at].life is :living or @limbs[at].wood == before.wood
  }

  // A stub stays as long as it was left.
  claim every at, before in old @limbs {
    before.life is not :stub(_) or @limbs[at].life == before.life
  }

  // Growing neither makes a cut nor forgets one.
  claim every at, branch in @limbs { branch.pruned_in == (old @limbs).get(at)?.pruned_in }

  // A limb that sprouts, dies or snaps is dated with this year, and no other date changes.
  claim every at, before in old @limbs { limb.is_dated(before, @limbs[at], @age()) }
  claim every at in old @limbs.size..@limbs.size {
    @limbs[at].sprouted_in == @age() and @limbs[at].snapped_in is none
  }

  claim is_grown_from(old self, self)

  year = @rings.size + 1
  @height += shoot_length(@height, @leaves())
  open_buds(edit @limbs, @buds, @height, year)
  leaf_out(edit @limbs, @height, year, fortune.weather(@seed, year))
  prove every at in old @limbs.size..@limbs.size {
    @limbs[at].sprouted_in == year and @limbs[at].snapped_in is none
  }

  leaves = leaves_on(@limbs)
  portions = shares.split(leaves * wood_per_leaf, appetites(@limbs, @height))
  prove every at, branch in @limbs { branch.life is :living or portions[level_count + at] == 0 }
  thicken(edit @trunk, portions[..level_count])
  radii = radii_of(@trunk)

  // What was buried is still inside the trunk, since that has only thickened.
  prove if @rings.last() is some(ring) {
    every level, radius in ring.radii { radius <= radii[level] }
  }

  prove every before in old @limbs { is_covered(before, radii) }
  prove every at in 0..old @limbs.size { is_covered(@limbs[at], radii) }

  // A new limb is below the tip, so there's wood around it.
  prove every at in old @limbs.size..@limbs.size { @limbs[at].bud.height < @height }
  prove every level in 0..level_count { level * level_height >= @height or @trunk[level] > 0 }
  prove every at in old @limbs.size..@limbs.size {
    @trunk[@limbs[at].bud.height / level_height] > 0
  }

  prove every at in old @limbs.size..@limbs.size { is_inside(@limbs[at].bud, 0, radii) }
  wrap(edit @limbs, portions[level_count..], radii)
  @rings.push(Ring { leaves, height: @height, radii })
}

// Saws off a limb or a snapped stub, and returns false if it can't be sawn.
pub fn Tree.prune(edit self, which: Size) -> Bool {
  require which < @limbs.size

  // Pruning costs that limb's leaves, and takes nothing from the trunk or the other limbs.
  claim @leaves() == old @leaves() - (old @limbs)[which].leaves
  claim @limbs[which].life is :stub(_) and @limbs[which].collars == (old @limbs)[which].collars
  claim identical(self, Tree { ..old self, limbs: @limbs }) and @limbs.size == old @limbs.size
  claim every at, before in old @limbs { at == which or @limbs[at] == before }

  // The stub stands out of the bark, so it's bound to make a loose knot.
  claim if result and @limbs[which].life is :stub(end) {
    10 <= end - @limbs[which].buried() <= 10 + @limbs[which].radius() / 2
  }

  // The cut is dated. Sawing at a stub that's sawn already, or is too short, changes nothing.
  claim result == (old @limbs)[which].can_be_sawn()
  claim if result { @limbs[which].pruned_in == @age() } else { self == old self }
  claim not result or limb.is_sawn((old @limbs)[which], @limbs[which], @age())

  @limbs[which].prune(@rings.size)
}

// A tree climbs more slowly as it nears its full height, and when it has too few leaves for its
// size.
fn shoot_length(height: Size, leaves: Int) -> Size {
  needed = leader_leaves + height * height / 36_000
  health = (100 * leaves / needed).clamp(45, 100)
  (greatest_height - height) * health / 1800
}

// A bud opens once the leading shoot is well past it.
fn open_buds(edit limbs: List<Limb>, buds: [Bud], height: Size, year: Size) {
  claim limbs.size >= old limbs.size and limbs.sum(wood_of) == old limbs.sum(wood_of)
  claim every at, before in old limbs { limbs[at] == before }
  claim every at in old limbs.size..limbs.size {
    limbs[at] == Limb(limbs[at].bud, sprouted_in: year) and limbs[at].bud.height < height
  }

  claim every at in old limbs.size..limbs.size {
    buds.get(at) == limbs[at].bud and buds[at].height + 250 <= height
  }

  claim if buds.get(limbs.size) is some(bud) { bud.height + 250 > height }

  while buds.get(limbs.size) is some(bud) and bud.height + 250 <= height {
    limbs.push(Limb(bud, sprouted_in: year))
  }
}

// The percentage of full light that reaches a limb. It dims as the tree climbs away, and under the
// leaves above it, which matter most to a low limb.
fn light_on(bud: Bud, height: Size, leaves_above: Int) -> Size {
  max(100 - (height - bud.height) / 55 - 25 * leaves_above / (300 + bud.height * 2 / 3), 0)
}

fn leaf_out(edit limbs: List<Limb>, height: Size, year: Size, weather: Size) {
  proved require weather >= limb.worst_weather
  claim every branch in limbs { is_leafy(branch) }
  claim limbs.size == old limbs.size and limbs.sum(wood_of) == old limbs.sum(wood_of)
  claim every at, before in old limbs {
    limbs[at].collars == before.collars
      and limbs[at].wood == before.wood
      and limbs[at].bud == before.bud
      and limbs[at].pruned_in == before.pruned_in
      and limb.is_dated(before, limbs[at], year)
      and (before.life is :living or limbs[at].life is not :living)
      and (before.life is not :stub(_) or limbs[at].life == before.life)
  }

  claim every at, before in old limbs { is_lit(before, limbs, at, height, year, weather) }

  var above = 0
  for at in reverse 0..limbs.size {
    invariant above == limbs[at..].sum(branch => branch.leaves)

    light = light_on(limbs[at].bud, height, above)
    limbs[at].leaf_out(year, light, weather)
    above += limbs[at].leaves
  }
}

// How strongly each level of the trunk, and then each limb, draws on the year's wood. Each part
// takes wood in proportion to the leaves that it carries, and the foot of the trunk takes extra.
fn appetites(limbs: [Limb], height: Size) -> List<Size> {
  claim result.size == level_count + limbs.size
  claim every level in 0..level_count {
    if level * level_height < height { result[level] >= leader_leaves } else { result[level] == 0 }
  }

  claim every at, branch in limbs { result[level_count + at] == branch.leaves }

  // So the leader's leaves are enough to bring some wood to every level.
  claim result.sum() <= 200 * (leader_leaves + limbs.sum(branch => branch.leaves))

  of_trunk: List<Size> = List.filled_by(level_count, level => {
    floor = level * level_height
    carried = leader_leaves + limbs.sum(it => if it.bud.height >= floor { it.leaves } else { 0 })
    if floor < height { carried + carried * max(6 - level, 0).pow(2) / 60 } else { 0 }
  })

  spec leaves = leader_leaves + limbs.sum(branch => branch.leaves)
  prove every appetite in of_trunk { 0 <= appetite <= 2 * leaves }
  proof sum_bounds(of_trunk, appetite => appetite, 0, 2 * leaves)
  of_trunk + limbs.map(branch => branch.leaves)
}

fn thicken(edit trunk: List<Size>, portions: [Size]) {
  require portions.size == trunk.size
  claim trunk.size == old trunk.size and trunk.sum() == old trunk.sum() + portions.sum()
  claim every level, before in old trunk { trunk[level] == before + portions[level] }

  for level, portion in portions { trunk[level] += portion }
}

fn wrap(edit limbs: List<Limb>, portions: [Size], radii: [Size]) {
  require portions.size == limbs.size
  proved require every branch in limbs { is_covered(branch, radii) }
  claim limbs.size == old limbs.size and leaves_on(limbs) == leaves_on(old limbs)
  claim limbs.sum(wood_of) == old limbs.sum(wood_of) + portions.sum()
  claim every branch in limbs { meets_bark(branch, radii) }
  claim every at, before in old limbs {
    limb.is_wrapped(before, limbs[at], limbs[at].buried())
      and limbs[at].bud == before.bud
      and limbs[at].pruned_in == before.pruned_in
      and limb.has_same_dates(before, limbs[at])
      and limbs[at].life == before.life
      and limbs[at].leaves == before.leaves
      and limbs[at].wood == before.wood + portions[at]
  }

  claim every at, before in old limbs { buried_in(before, portions[at], radii) == limbs[at] }

  for at, portion in portions {
    bark = bark_around(limbs[at], radii)
    limbs[at].wrap(portion, bark)
  }
}
