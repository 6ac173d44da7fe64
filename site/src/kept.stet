// The unfinished games, which are kept in the browser.
import storage
import ./place { Place }
import ./rules/game { Game }
import ./rules/plume { Plume }
import ./rules/record { resume, write_down }
import ./shelf { Shelf }

var games = Shelf()
pub live has_unsaved = @games.has_unsaved()
live other_tabs = storage.watch("", on.outside_change: @games.catch_up())

// The game that was left at this place, or else a new one.
pub fn open(place: Place, start: Plume) -> Game {
  text = @games.latest_at(place) else return Game(start)
  if resume(start, text) is some(game) { return game }
  keep(place, Game(start))
  Game(start)
}

pub fn keep(place: Place, game: Game) { @games.keep(place, write_down(game)) }
