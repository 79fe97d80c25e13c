// The game in progress, and the three ways in which it changes. Time moves it on, a new plan
// reworks it where it stands, and a jump goes to another year or tree.
import ./calendar
import ./falling
import ./picture/bough { Bough }
import ./picture/portrait
import ./rules/limb { Limb }
import ./rules/plan { Plan, Year, first_year, last_year }
import ./rules/replay
import ./rules/sawmill
import ./rules/tending { Tending }
import ./rules/tree { Tree }
import ./saving

// By this many seconds after a felling, every board has been hung and oiled.
const long_after: F32 = 60

var tended: Tending = Tending(saving.opening_game)
pub live game = @tended.game
pub live standing = @game.tree()
pub live seed = @game.seed
pub live year = @game.year
pub live plan = @game.plan
pub live is_felled = @game.is_felled
pub live can_undo = not @tended.steps.is_empty()

// The tree as the plan would leave it at forty, which tells what comes of each cut.
pub live whole_life = replay.tree_in(last_year, @seed, @plan)

pub live boards =
  sawmill.saw(@standing).sorted_by(it => (Int(it.grade()), -it.slot.length(), -it.price()))

pub live worth = sawmill.value(@boards)

// The same tree in the same weather, as it would be if it had been left alone.
pub live wild = Tree.wild(@seed, @year)
pub live wild_worth = sawmill.value(sawmill.saw(@wild))

// The limbs as they look now. What's drawn, what's picked and what falls all come from here.
pub live boughs = portrait.boughs_of(@standing, calendar.to_come, calendar.time)

// What the last change to the plan added to the tree's worth, until the year or the place changes.
pub var gain: Int? = none

// This is 0 while the tree stands.
pub var seconds_since_felling: F32 = if @is_felled { long_after } else { 0 }

// The limb that was last touched or sawn, which the lens shows.
pub var last_touched: Size = 0

// The years stand still while the plan is open.
pub var is_planning = false

pub fn open_plan() { @is_planning = true }

pub fn close_plan() { @is_planning = false }

// Whether the saw has yet to come to a limb or its snapped stub, and won't be too late.
pub fn awaits_cut(which: Size) -> Bool {
  @whole_life.limbs.get(which)?.pruned_in is some(sawn_in) and sawn_in > @year
}

// Makes one of the player's moves, and saves the game if that changed it.
fn play(move: fn(edit Tending)) {
  before = copy @game
  move(edit @tended)
  if @game != before { saving.save_played(@game) }
}

// Shows the game at rest, with nothing falling, and any boards already on the wall.
fn skip_animation() {
  falling.clear()
  @seconds_since_felling = if @is_felled { long_after } else { 0 }
}

// Lets fall the limbs that the tree has just lost. The lens follows the saw.
fn drop_limbs(old_limbs: [Limb], old_boughs: [Bough]) {
  sawn = falling.drop_lost_limbs(old_limbs, old_boughs, @standing)
  if sawn is some(which) { @last_touched = which }
}

// ## Time and the harvest

pub fn pass_time(seconds: F32) {
  falling.pass_time(seconds)
  calendar.follow_hurry(seconds)
  if @is_felled {
    @seconds_since_felling += seconds
    calendar.finish_growing(seconds)
  } else if not @is_planning and calendar.pass_seasons(seconds, @year) is some(turn) {
    match turn {
      :new_year => begin_year()
      :last_autumn => fell()
    }

    saving.save_watched(@game)
  }
}

pub fn harvest() {
  if @is_felled { return }
  fell()
  saving.save_played(@game)
}

fn begin_year() {
  (old_limbs, old_boughs) = (copy @standing.limbs, portrait.boughs_of(@standing, 0, calendar.time))
  next_year = @year + 1
  @tended.turn_to(next_year)
  @gain = none
  drop_limbs(old_limbs, old_boughs)
  falling.strip_leaves()
}

fn fell() {
  falling.drop_crown(@boughs)
  @tended.fell()
  @gain = none

  // Hurry can't be turned off at the sawmill, and would rush the next tree.
  calendar.stop_hurrying()
}

// ## Changes to the plan

// Shows what came of a change, and leaves the calendar alone.
fn rework(move: fn(edit Tending)) {
  (old_plan, old_worth) = (copy @plan, @worth)
  (old_limbs, old_boughs) = (copy @standing.limbs, copy @boughs)
  play(move)
  if @plan == old_plan { return }
  @gain = @worth - old_worth
  if @is_felled { return skip_animation() }
  falling.forget_restored(@boughs)
  drop_limbs(old_limbs, old_boughs)
}

pub fn prune(which: Size) {
  if @is_felled { return }
  @last_touched = which
  rework((edit it) => it.prune(which))
}

pub fn set_cut(which: Size, year: Year?) {
  rework((edit it) => it.set_cut(which, year))
  if which < @standing.limbs.size { @last_touched = which }
}

pub fn replan(plan: Plan) { rework((edit it) => it.replan(plan)) }

// ## Jumps

// Every jump drops the news and whatever was in motion. Each then sets the calendar its own way.
fn jump(move: fn(edit Tending)) {
  play(move)
  @gain = none
  skip_animation()
}

// It's still the same tree, so Hurry and the lens stay as they are.
pub fn turn_to(wanted: Int) {
  jump((edit it) => it.turn_to(wanted.clamp(first_year, last_year)))
  calendar.wait_in_summer()
}

// A sapling starts to grow at once, with the lens on its lowest limb.
pub fn plant(seed: u32) {
  jump((edit it) => it.plant(seed))
  calendar.start_over()
  @last_touched = 0
}

// Undoing a planting jumps back to the sawmill, where Hurry is always off. Any other step is a
// change to the plan.
pub fn undo() {
  if @tended.steps.last() is not some(:replanted(_)) { return rework((edit it) => it.undo()) }
  jump((edit it) => it.undo())
  calendar.wait_in_summer()
  calendar.stop_hurrying()
}
