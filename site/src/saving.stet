// Saves the player's unfinished games and medals in the browser, and knows whether any is unsaved.
// What storage refuses is held in memory: games by the shelf, and medals by progress.stet.
import storage
import ./place { Place }
import ./progress
import ./rules/game { Game }
import ./rules/kept_game { resume, write_down }
import ./rules/plume { Plume }
import ./shelf { Shelf }

var games = Shelf()

pub live has_unsaved = @games.has_unsaved() or progress.has_unsaved

// Nothing reads this, since declaring it is what starts the watch. It ends the warning as soon as
// another tab has saved a later change in a held game's place.
live other_tabs = storage.watch("", on.outside_change: @games.catch_up())

// Saves a change to a game, and tries again all that's held.
pub fn save_change(place: Place, game: Game) {
  @games.put(place, write_down(game))
  progress.save_held()
}

// The game that was left at this place, or else a new one. One that can't be resumed is dropped.
pub fn game_at(place: Place, start: Plume) -> Game {
  text = @games.latest_at(place) else return Game(start)
  if resume(start, text) is some(game) { return game }
  @games.put(place, none)
  Game(start)
}
