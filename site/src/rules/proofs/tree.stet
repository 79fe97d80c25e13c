// Why a stub's length makes no difference to the rest of the tree. Each stage of a year's growth
// has a copying form here, since a claim can't edit. To a proof, it's none if the call never
// returns.
part of tree

// Whether these are the same limbs, except that one is a stub in both and may have been cut apart.
pub spec fn match_but_for_stub(a: [Limb], b: [Limb], which: Size) -> Bool {
  which < a.size == b.size
    and a[which].life is :stub(_)
    and b[which].life is :stub(_)
    and a[which].bud == b[which].bud
    and every at, branch in a { at == which or b[at] == branch }
}

pub spec fn is_same_but_for_limbs(a: Tree, b: Tree) -> Bool {
  (a.seed, a.height) == (b.seed, b.height)
    and a.buds == b.buds
    and a.trunk == b.trunk
    and a.rings == b.rings
}

pub spec fn is_same_but_for_stub(a: Tree, b: Tree, which: Size) -> Bool {
  is_same_but_for_limbs(a, b) and match_but_for_stub(a.limbs, b.limbs, which)
}

pub fn a_year_older(take tree: Tree) -> Tree? {
  tree.grow()
  tree
}

pub proof fn a_stub_feeds_nothing(a: Tree, b: Tree, which: Size) {
  require is_same_but_for_stub(a, b, which)
  claim if a_year_older(a) is some(x) and a_year_older(b) is some(y) {
    is_same_but_for_stub(x, y, which)
  }

  if a_year_older(a) is some(x) and a_year_older(b) is some(y) {
    (year, height) = (x.age(), x.height)
    weather = fortune.weather(a.seed, year)
    same_leaves(a.limbs, b.limbs, which, height)
    prove y.height == height
    open_alike(a.limbs, b.limbs, which, a.buds, height, year)
    if opened(a.limbs, a.buds, height, year) is some(a1)
        and opened(b.limbs, a.buds, height, year) is some(b1) {
      leaf_alike(a1, b1, which, height, year, weather)
      if leafed(a1, height, year, weather) is some(a2)
          and leafed(b1, height, year, weather) is some(b2) {
        same_leaves(a2, b2, which, height)
      }
    }
  }
}

// Whether `after` is `before` a year later, stage by stage.
pub spec fn is_grown_from(before: Tree, after: Tree) -> Bool {
  (year, height) = (after.age(), after.height)
  budded = opened(before.limbs, before.buds, height, year) else return false
  limbs = leafed(budded, height, year, fortune.weather(before.seed, year)) else return false
  portions = portions_for(limbs, height) else return false
  ring = after.rings.last() else return false
  after.limbs.size == limbs.size
    and portions.size == level_count + limbs.size
    and (every level, wood in before.trunk { after.trunk[level] == wood + portions[level] })
    and every at, branch in limbs {
      buried_in(branch, portions[level_count + at], ring.radii) == after.limbs[at]
    }
}

fn portions_for(limbs: [Limb], height: Size) -> List<Size>? {
  shares.split(leaves_on(limbs) * wood_per_leaf, appetites(limbs, height))
}

fn opened(take limbs: List<Limb>, buds: [Bud], height: Size, year: Size) -> List<Limb>? {
  open_buds(edit limbs, buds, height, year)
  limbs
}

proof fn open_alike(
  a: List<Limb>,
  b: List<Limb>,
  which: Size,
  buds: [Bud],
  height: Size,
  year: Size,
) {
  require match_but_for_stub(a, b, which)
  claim if opened(a, buds, height, year) is some(x) and opened(b, buds, height, year) is some(y) {
    match_but_for_stub(x, y, which)
  }
}

fn leafed(take limbs: List<Limb>, height: Size, year: Size, weather: Size) -> List<Limb>? {
  require weather >= limb.worst_weather

  leaf_out(edit limbs, height, year, weather)
  limbs
}

fn lit(take branch: Limb, above: Int, height: Size, year: Size, weather: Size) -> Limb? {
  branch.leaf_out(year, light_on(branch.bud, height, above), weather)
  branch
}

// Whether a limb has leafed out in the shade of those above it.
spec fn is_lit(
  before: Limb,
  limbs: [Limb],
  at: Int,
  height: Size,
  year: Size,
  weather: Size,
) -> Bool {
  above = limbs[at + 1..].sum(branch => branch.leaves)
  0 <= above <= Int.max_value() and lit(before, above, height, year, weather) == limbs[at]
}

proof fn leaf_alike(
  a: List<Limb>,
  b: List<Limb>,
  which: Size,
  height: Size,
  year: Size,
  weather: Size,
) {
  require match_but_for_stub(a, b, which) and weather >= limb.worst_weather
  claim if leafed(a, height, year, weather) is some(x)
      and leafed(b, height, year, weather) is some(y) {
    match_but_for_stub(x, y, which)
  }

  if leafed(a, height, year, weather) is some(x) and leafed(b, height, year, weather) is some(y) {
    leaf_alike_from(0, a, b, x, y, which, height, year, weather)
  }
}

proof fn leaf_alike_from(
  from: Int,
  a: [Limb],
  b: [Limb],
  x: [Limb],
  y: [Limb],
  which: Size,
  height: Size,
  year: Size,
  weather: Size,
) {
  require match_but_for_stub(a, b, which) and 0 <= from <= a.size and a.size == x.size == y.size
  require x[which].leaves == 0 and y[which].leaves == 0
  require every at, before in a { is_lit(before, x, at, height, year, weather) }
  require every at, before in b { is_lit(before, y, at, height, year, weather) }
  claim x[from..].sum(branch => branch.leaves) == y[from..].sum(branch => branch.leaves)
  claim every at in from..a.size { at == which or x[at] == y[at] }
  decreases a.size - from

  if from < a.size {
    leaf_alike_from(from + 1, a, b, x, y, which, height, year, weather)
  }
}

proof fn same_leaves(a: [Limb], b: [Limb], which: Size, height: Size) {
  require match_but_for_stub(a, b, which)
  claim a.sum(branch => branch.leaves) == b.sum(branch => branch.leaves)
  claim if appetites(a, height) returns x and appetites(b, height) returns y { x == y }
}

fn buried_in(take branch: Limb, wood: Size, radii: [Size]) -> Limb? {
  branch.wrap(wood, bark_around(branch, radii))
  branch
}
