// Which tab's game is kept, since the tabs of a browser share one place to save it.
import format { Flat }
import json { Json }
import ./tending { Game }

// `played_at` is when a tab that had been played in last saved. If it's missing, the game may have
// been played, so it outranks one that's `unplayed`.
pub data Saved { game: Flat<Game>, played_at: Moment = Moment.from_ms(1) }
pub Saved is Json

pub fn Saved.unplayed(game: Game) -> Saved { Saved { game: Flat(game), played_at: Moment.epoch() } }

// One tab's right to save. It `knows_of` the play up to that moment, and of none since.
pub type Keeper { knows_of: Moment, has_played: Bool = false }

// For a tab that has just opened, and found this.
pub fn Keeper.new(found: Saved) -> Keeper {
  claim not result.is_behind(found) and not result.has_played

  Keeper { knows_of: found.played_at }
}

fn Keeper.is_behind(self, saved: Saved) -> Bool { @knows_of < saved.played_at }

// Saves a game that the player has just changed.
pub fn Keeper.save_played(edit self, edit saved: Saved, game: Game, now: Moment) {
  claim saved.game.value == game and @has_played and not @is_behind(saved)

  // Every tab that has only seen earlier saves is now behind, unless time itself has run out.
  claim every other: Keeper {
    if other.knows_of <= old saved.played_at < Moment.from_seconds(500_000_000_000) {
      other.is_behind(saved)
    }
  }

  // The clock may have been put back.
  played_at = max(now, saved.played_at + 1ms)
  saved = Saved { game: Flat(game), played_at }
  self = Keeper { knows_of: played_at, has_played: true }
}

// Saves a game whose years have passed by themselves, unless another has been played since.
pub fn Keeper.save_watched(edit self, edit saved: Saved, game: Game, now: Moment) {
  claim if (old self).is_behind(old saved) {
    saved == old saved and self == old self
  } else {
    saved.game.value == game and not @is_behind(saved)
  }

  // Watching alone puts no other tab behind, and lets none catch up.
  claim if not old @has_played { saved.played_at == old saved.played_at and self == old self }
  claim saved.played_at >= old saved.played_at

  if @is_behind(saved) { return }
  if @has_played { @save_played(edit saved, game, now) } else { saved.game = Flat(game) }
}
