// How far the picture is through the year, and whether the years are running. Which year it is
// belongs to the game.
import shading
import ./picture/season { Season }
import ./rules/plan { Year, last_year }
import ./saving

const first_phase: F32 = 0.3
const seconds_a_year: F32 = 6
const hurried_seconds_a_year: F32 = 1

// The rules grow a whole year at once, as it begins. This is how much of it the picture has shown.
// A game that's been restored waits in its summer, as after a slide.
var phase: F32 = if saving.is_first_visit { first_phase } else { season.midsummer }
pub var is_paused: Bool = not saving.is_first_visit
pub var is_hurrying = false

pub live to_come = season.growth_to_come(@phase)

// This follows `is_hurrying` from 0 to 1. Hurried seasons would flicker, so it holds them at
// summer.
var haste: F32 = 0
var prefers_calm: Bool = Window.matches_media("(prefers-reduced-motion: reduce)")
pub live time_of_year = Season.at(@phase).calmed(if @prefers_calm { 1 } else { @haste })

// The seconds since the page opened, which the breeze goes by. It blows even during a pause.
pub var time: F32 = 0

pub fn set_time(time: F32) { @time = time }

pub fn toggle_pause() { @is_paused = not @is_paused }

pub fn toggle_hurry() { (@is_hurrying, @is_paused) = (not @is_hurrying, false) }

pub fn stop_hurrying() { @is_hurrying = false }

pub fn wait_in_summer() { (@phase, @is_paused) = (season.midsummer, true) }

pub fn start_over() { (@phase, @is_paused) = (first_phase, false) }

pub fn follow_hurry(seconds: F32) {
  @haste = shading.saturate(@haste + (if @is_hurrying { seconds } else { -seconds }) * 2)
}

// What the passing seasons can bring about.
pub type Turn = new_year | last_autumn

pub fn pass_seasons(seconds: F32, year: Year) -> Turn? {
  if @is_paused { return none }
  @phase += seconds / shading.mix(seconds_a_year, hurried_seconds_a_year, @haste)
  if year == last_year {
    return if @phase >= season.end_of_growth { :last_autumn } else { none }
  }

  if @phase < 1 { return none }
  @phase -= 1
  :new_year
}

// A felled tree's boards include all of this year's wood, so the picture catches up.
pub fn finish_growing(seconds: F32) {
  if @to_come > 0 { @phase = min(@phase + seconds, season.end_of_growth) }
}
