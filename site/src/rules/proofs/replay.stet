// How two replays compare: in different years, or under different plans. Nothing here is run. Each
// `pub` lemma is a rule of the game. A `grow_` lemma carries one through the years by induction,
// and its `step_` lemma through one year.
part of replay

// `tree_in` as a recursion, which induction can follow. `tree_in` claims to equal it.
spec fn year_by_year(year: Size, seed: u32, plan: Plan) -> Tree? {
  claim if result is some(grown) { grown.age() == year }

  if year == 0 { seedling(seed) } else { next(try year_by_year(year - 1, seed, plan), plan) }
}

// A proof can't take it for granted that a call returns. So these two wrap the replay's first step
// and its later ones in an optional, which to a proof is none if the call never does.
fn seedling(seed: u32) -> Tree? { Tree(seed) }

fn next(grown: Tree, plan: Plan) -> Tree? { a_year_on(grown, plan) }

// From one year to the next, the tree keeps all of its rings and its cuts.
pub proof fn the_same_tree_goes_on(year: Year, seed: u32, plan: Plan) {
  claim if tree_in(year, seed, plan) returns before
      and tree_in(year + 1, seed, plan) returns after {
    goes_on_from(before, after)
  }
}

// Setting, moving or removing one limb's cut alters no ring up to the earlier of its two years.
pub proof fn earlier_rings_stay(year: Size, seed: u32, before: Plan, after: Plan, which: Size) {
  require every other: Size {
    other == which or after.year_of(other) == before.year_of(other)
  }

  spec earlier = min(before.year_of(which) else year, after.year_of(which) else year)
  claim if tree_in(year, seed, before) returns was and tree_in(year, seed, after) returns now {
    every at in 0..min(earlier, year) { now.rings[at] == was.rings[at] }
  }

  grow_alike(year, seed, before, after, earlier)
}

// Giving this year's cut to a limb that can be sawn saws it off, and leaves the rings and the other
// limbs as they were.
pub proof fn sawing_takes_one_limb(year: Year, seed: u32, before: Plan, after: Plan, which: Size) {
  require every other: Size {
    other == which or after.year_of(other) == before.year_of(other)
  }

  require after.year_of(which) == year
  claim if tree_in(year, seed, before) returns was and tree_in(year, seed, after) returns now {
    if which < was.limbs.size and was.limbs[which].can_be_sawn() {
      now.rings == was.rings
        and now.limbs.size == was.limbs.size
        and now.limbs[which].pruned_in == year
        and every at, branch in was.limbs { at == which or now.limbs[at] == branch }
    }
  }

  if not before.is_due(which, year) {
    grow_alike(year - 1, seed, before, after, year)
    if year_by_year(year - 1, seed, before) is some(grown) { step_apart(grown, before, after) }
  }
}

// However a limb's stub is cut once it has snapped, or if it's left alone, the rings and the other
// limbs are the same in every year. A ring has its year's leaves.
pub proof fn sawing_a_stub_costs_nothing(
  year: Size,
  seed: u32,
  before: Plan,
  after: Plan,
  which: Size,
  snap: Size,
) {
  require every other: Size {
    other == which or after.year_of(other) == before.year_of(other)
  }

  require not before.is_due(which, snap - 1) and not after.is_due(which, snap - 1)
  claim if tree_in(year, seed, before) returns was and tree_in(year, seed, after) returns now {
    if year < snap or was.limbs.get(which)?.snapped_in == snap {
      now.rings == was.rings
        and now.leaves() == was.leaves()
        and now.limbs.size == was.limbs.size
        and every at, branch in was.limbs { at == which or now.limbs[at] == branch }
    }
  }

  grow_alike(year, seed, before, after, snap)
  grow_past_a_snap(year, seed, before, after, which, snap)
}

proof fn grow_past_a_snap(year: Size, seed: u32, a: Plan, b: Plan, which: Size, snap: Size) {
  require every other: Size { other == which or a.year_of(other) == b.year_of(other) }
  require not a.is_due(which, snap - 1) and not b.is_due(which, snap - 1)
  claim if year_by_year(year, seed, a) is some(x) and year_by_year(year, seed, b) is some(y) {
    x.limbs.get(which)?.snapped_in != snap or tree.is_same_but_for_stub(x, y, which)
  }

  if year > 0 {
    grow_alike(year - 1, seed, a, b, snap)
    grow_past_a_snap(year - 1, seed, a, b, which, snap)
    if year_by_year(year - 1, seed, a) is some(x) and year_by_year(year - 1, seed, b) is some(y) {
      step_past_a_snap(x, y, a, b, which)
    }
  }
}

// Two trees that differ only in a stub, or not at all as it snaps, still do so a year later.
proof fn step_past_a_snap(was: Tree, other: Tree, a: Plan, b: Plan, which: Size) {
  require every at: Size { at == which or a.year_of(at) == b.year_of(at) }
  claim if next(was, a) is some(x) and next(other, b) is some(y) {
    has_snapped = x.limbs.get(which)?.snapped_in != was.limbs.get(which)?.snapped_in
    (not has_snapped or x.limbs[which].snapped_in == x.age())
      and if tree.is_same_but_for_stub(was, other, which) or (was == other and has_snapped) {
        tree.is_same_but_for_stub(x, y, which)
      }
  }

  if tree.is_same_but_for_stub(was, other, which) { tree.a_stub_feeds_nothing(was, other, which) }
  cut_after_growing(was, a)
  cut_after_growing(other, b)
  if tree.a_year_older(was) is some(p)
      and tree.a_year_older(other) is some(q)
      and next(was, a) is some(x)
      and next(other, b) is some(y) {
    if tree.is_same_but_for_stub(p, q, which) {
      prove every at, branch in p.limbs { at == which or y.limbs[at] == x.limbs[at] } by {
        if at != which {
          cut_alike(branch, x.limbs[at], y.limbs[at], a.is_due(at, x.age()), x.age())
        }
      }
    }
  }
}

proof fn cut_alike(before: Limb, a: Limb, b: Limb, is_due: Bool, year: Int) {
  require is_cut(before, a, is_due, year) and is_cut(before, b, is_due, year)
  claim a == b
}

// A year is its growth, and then its cuts.
proof fn cut_after_growing(was: Tree, plan: Plan) {
  claim if next(was, plan) is some(now) {
    tree.a_year_older(was) is some(grown)
      and tree.is_same_but_for_limbs(grown, now)
      and now.limbs.size == grown.limbs.size
      and every which, branch in grown.limbs {
        is_cut(branch, now.limbs[which], plan.is_due(which, now.age()), now.age())
      }
  }
}

// Under two plans, a limb comes out of a year the same if it's due in both or in neither.
proof fn step_apart(grown: Tree, a: Plan, b: Plan) {
  claim if next(grown, a) is some(x) and next(grown, b) is some(y) {
    x.limbs.size == y.limbs.size and every which, branch in x.limbs {
      (a.is_due(which, x.age()) != b.is_due(which, x.age()) or y.limbs[which] == branch)
        and (branch.life is :stub(_) or y.limbs[which].snapped_in is none)
        and y.limbs[which].sprouted_in == branch.sprouted_in
    }
  }
}

// Two plans that agree until some year give the same tree before it, and the same ring in it.
proof fn grow_alike(year: Size, seed: u32, a: Plan, b: Plan, until: Int) {
  require every which: Size {
    every age in 0..until { a.is_due(which, age) == b.is_due(which, age) }
  }

  claim if year_by_year(year, seed, a) is some(x) and year_by_year(year, seed, b) is some(y) {
    (year >= until or x == y) and every at in 0..min(until, year) { x.rings[at] == y.rings[at] }
  }

  if year > 0 {
    grow_alike(year - 1, seed, a, b, until)
    if year_by_year(year - 1, seed, a) is some(grown) { step_alike(grown, a, b) }
  }
}

// A year's ring is laid before its cuts are made, and only the cuts that are due matter.
proof fn step_alike(grown: Tree, a: Plan, b: Plan) {
  claim if next(grown, a) is some(x) and next(grown, b) is some(y) {
    x.rings == y.rings
      and if every which: Size { a.is_due(which, x.age()) == b.is_due(which, x.age()) } { x == y }
  }
}

// A year in which the saw takes only whole limbs. It's a model to compare `a_year_on` with.
fn next_sparing_stubs(take grown: Tree, plan: Plan) -> Tree? {
  grown.grow()
  due = List.filled_by(grown.limbs.size, which => {
    plan.is_due(which, grown.age()) and grown.limbs[which].life is not :stub(_)
  })

  make_cuts(edit grown, due)
  grown
}

spec fn sparing_stubs(year: Size, seed: u32, plan: Plan) -> Tree? {
  if year == 0 { return seedling(seed) }
  next_sparing_stubs(try sparing_stubs(year - 1, seed, plan), plan)
}

// Whether no limb whose cut is due has snapped.
spec fn was_cut_in_time(grown: Tree, plan: Plan) -> Bool {
  every which, branch in grown.limbs {
    branch.snapped_in is none or not plan.is_due(which, grown.age())
  }
}

// A plan whose cuts all come before their limbs snap gives the same tree as if the saw never
// touched a stub. The boards are sawn from the tree alone.
pub proof fn timely_cuts_saw_no_stub(year: Size, seed: u32, plan: Plan) {
  claim if sparing_stubs(year, seed, plan) is some(was) and tree_in(year, seed, plan) returns now {
    not was_cut_in_time(was, plan) or now == was
  }

  grow_with_timely_cuts(year, seed, plan)
}

proof fn grow_with_timely_cuts(year: Size, seed: u32, plan: Plan) {
  claim if sparing_stubs(year, seed, plan) is some(was)
      and year_by_year(year, seed, plan) is some(now) {
    not was_cut_in_time(was, plan) or now == was
  }

  if year > 0 {
    grow_with_timely_cuts(year - 1, seed, plan)
    if sparing_stubs(year - 1, seed, plan) is some(grown) { step_with_timely_cuts(grown, plan) }
  }
}

proof fn step_with_timely_cuts(grown: Tree, plan: Plan) {
  claim if next_sparing_stubs(grown, plan) is some(was) and was_cut_in_time(was, plan) {
    was_cut_in_time(grown, plan) and if next(grown, plan) is some(now) { now == was }
  }
}
