// The tree that's being tended, and its calendar.
import shading
import ./picture/bough { Bough }
import ./picture/portrait
import ./picture/season
import ./rules/limb { Limb }
import ./rules/plan { Plan, Year, first_year, last_year }
import ./rules/replay
import ./rules/sawmill
import ./rules/tending { Tending }
import ./rules/tree { Tree }
import ./saving

const first_phase: F32 = 0.3
const seconds_a_year: F32 = 6
const hurried_seconds_a_year: F32 = 1

// By this many seconds after a felling, every board has been hung and oiled.
const long_after: F32 = 60

var tended: Tending = Tending(saving.opening_game)
pub live game = @tended.game
pub live standing = @game.tree()
pub live seed = @game.seed
pub live year = @game.year
pub live plan = @game.plan
pub live is_felled = @game.is_felled
pub live can_undo = not @tended.steps.is_empty()

// The tree as the plan would leave it at forty, which tells what comes of each cut.
pub live whole_life = replay.tree_in(last_year, @seed, @plan)

pub live boards =
  sawmill.saw(@standing).sorted_by(it => (Int(it.grade()), -it.slot.length(), -it.price()))

pub live worth = sawmill.value(@boards)

// What the last change to the plan added to the tree's worth, until the year or the place changes.
pub var gain: Int? = none

// This is 0 while the tree stands.
pub var seconds_since_felling: F32 = if @is_felled { long_after } else { 0 }

// The same tree in the same weather, as it would be if it had been left alone.
pub live wild = Tree.wild(@seed, @year)
pub live wild_worth = sawmill.value(sawmill.saw(@wild))

// The rules grow a whole year at once, as it begins. This is how much of it the picture has shown.
pub var phase: F32 = if saving.is_first_visit { first_phase } else { season.midsummer }

pub live to_come = season.growth_to_come(@phase)

// The seconds since the page opened, which the breeze goes by. It blows even during a pause.
pub var time: F32 = 0

// The limbs as they look now. What's drawn, what's picked and what falls all come from here.
pub live boughs = portrait.boughs_of(@standing, @to_come, @time)

// Whether the saw has yet to come to a limb or its snapped stub, and won't be too late.
pub fn awaits_cut(which: Size) -> Bool {
  @whole_life.limbs.get(which)?.pruned_in is some(sawn_in) and sawn_in > @year
}

// Limbs that have been sawn off, or have snapped, and are still in sight.
pub var falling: List<Bough> = []

pub var last_touched: Size = 0
pub var is_paused: Bool = not saving.is_first_visit
pub var is_hurrying = false

// The years stand still while the plan is open.
pub var is_planning = false

// This follows `is_hurrying` from 0 to 1. Hurried seasons would flicker, so it holds them at
// summer.
var haste: F32 = 0
var prefers_calm: Bool = Window.matches_media("(prefers-reduced-motion: reduce)")
pub live time_of_year = season.Season.at(@phase).calmed(if @prefers_calm { 1 } else { @haste })

pub fn toggle_pause() { @is_paused = not @is_paused }

pub fn toggle_hurry() { (@is_hurrying, @is_paused) = (not @is_hurrying, false) }

pub fn open_plan() { @is_planning = true }

pub fn close_plan() { @is_planning = false }

pub fn set_time(time: F32) { @time = time }

pub fn pass_time(seconds: F32) {
  for edit it in @falling { it.fall(seconds) }
  @falling.retain(it => it.opacity > 0)
  @haste = shading.saturate(@haste + (if @is_hurrying { seconds } else { -seconds }) * 2)
  if @is_felled {
    @seconds_since_felling += seconds

    // The boards include all of this year's wood, so the picture catches up.
    if @to_come > 0 { @phase = min(@phase + seconds, season.end_of_growth) }
  } else if not @is_paused and not @is_planning {
    pass_seasons(seconds)
  }
}

fn pass_seasons(seconds: F32) {
  @phase += seconds / shading.mix(seconds_a_year, hurried_seconds_a_year, @haste)
  if @year == last_year {
    if @phase >= season.end_of_growth {
      fell()
      saving.save_watched(@game)
    }
  } else if @phase >= 1 {
    @phase -= 1
    begin_year()
    saving.save_watched(@game)
  }
}

// Makes one of the player's moves, and saves the game if that changed it.
fn play(move: fn(edit Tending)) {
  before = copy @game
  move(edit @tended)
  if @game != before { saving.save_played(@game) }
}

fn begin_year() {
  (old_limbs, old_boughs) = (copy @standing.limbs, portrait.boughs_of(@standing, 0, @time))
  next_year = @year + 1
  @tended.turn_to(next_year)
  @gain = none
  drop_limbs(old_limbs, old_boughs)

  // A limb that came off in winter mustn't blossom where it lies.
  for edit it in @falling { it.leaves = 0 }
}

// Lets fall each of these limbs that has just been sawn or has just snapped. Only sawdust falls
// from a stub. The lens follows the saw.
fn drop_limbs(old_limbs: [Limb], old_boughs: [Bough]) {
  for which, branch in @standing.limbs {
    it = old_boughs.get(which) else break
    is_sawn = branch.pruned_in == @year and old_limbs[which].can_be_sawn()
    has_snapped = branch.snapped_in == @year and not it.is_stub()
    if is_sawn { @last_touched = which }
    if is_sawn or has_snapped { @falling.push(it) }
  }
}

// Changes the plan, and shows what came of it. At the sawmill, the new boards hang at once.
fn rework(change: fn(edit Tending)) {
  (old_plan, old_worth) = (copy @plan, @worth)
  (old_limbs, old_boughs) = (copy @standing.limbs, copy @boughs)
  play(change)
  if @plan == old_plan { return }
  @gain = @worth - old_worth
  if @is_felled {
    (@seconds_since_felling, @falling) = (long_after, [])
  } else {
    stubs = @boughs.filter(it => it.is_stub()).map(it => it.number)
    @falling.retain(it => stubs.has(it.number))
    drop_limbs(old_limbs, old_boughs)
  }
}

pub fn prune(which: Size) {
  if @is_felled { return }
  @last_touched = which
  rework((edit it) => it.prune(which))
}

pub fn set_cut(which: Size, year: Year?) {
  rework((edit it) => it.set_cut(which, year))
  if which < @standing.limbs.size { @last_touched = which }
}

pub fn replan(plan: Plan) { rework((edit it) => it.replan(plan)) }

pub fn undo() {
  if @tended.steps.last() is not some(:replanted(_)) { return rework((edit it) => it.undo()) }
  play((edit it) => it.undo())
  (@phase, @falling, @is_paused, @is_hurrying) = (season.midsummer, [], true, false)
  (@seconds_since_felling, @gain) = (if @is_felled { long_after } else { 0 }, none)
}

// Goes to the summer of another year, and waits there.
pub fn turn_to(wanted: Int) {
  play((edit it) => it.turn_to(wanted.clamp(first_year, last_year)))
  (@phase, @is_paused, @falling) = (season.midsummer, true, [])
  (@seconds_since_felling, @gain) = (0, none)
}

pub fn harvest() {
  if @is_felled { return }
  fell()
  saving.save_played(@game)
}

fn fell() {
  @falling.extend(@boughs.filter(it => not it.is_stub()))
  @tended.fell()
  (@is_hurrying, @gain) = (false, none)
}

pub fn plant(seed: u32) {
  play((edit it) => it.plant(seed))
  (@phase, @falling, @last_touched, @is_paused) = (first_phase, [], 0, false)
  (@seconds_since_felling, @gain) = (0, none)
}
