// The game that the browser keeps between visits. rules/keeping.stet says which tab may save.
import storage
import ./rules/keeping { Keeper, Saved }
import ./rules/tending { Game }

const first_game = Game(1)

// A browser that can't save plays as any other does, so it gets no notice.
live saved = storage.slot("game", Saved.unplayed(first_game), shows_notice: false)
var keeper: Keeper = Keeper(@saved.value)

// The game that was left at the last visit, unless it's damaged.
var restored: Game? = if @saved.found?.game.value is some(it) and it.has_only_real_limbs() {
  it
} else {
  none
}

pub live is_first_visit = @restored is none
pub live opening_game = @restored else first_game

task save_first_visit {
  if @is_first_visit { save_watched(first_game) }
}

// For a game that the player has just changed.
pub fn save_played(game: Game) {
  save((edit it, edit slot, now) => it.save_played(edit slot, game, now))
}

// For a game that has moved on by itself.
pub fn save_watched(game: Game) {
  save((edit it, edit slot, now) => it.save_watched(edit slot, game, now))
}

fn save(write: fn(edit Keeper, edit Saved, Moment)) {
  (before, now) = (copy @keeper, Clock.now())
  @keeper = @saved.change((edit slot) => {
    var after = before
    write(edit after, edit slot, now)
    after
  })
}
