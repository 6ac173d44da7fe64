// The unfinished games, which are kept in the browser. Each has a key of its own, so neither damage
// to one game nor another tab's save can cost a different one.
import ./place { Place }
import ./rules/campaign { levels }
import ./rules/game { Game }
import ./rules/plume { Plume }
import ./rules/record { resume, write_down }

fn key_of(place: Place) -> Text {
  match place {
    :volcano(index) => "game/{levels[index].name}"
    :wild(number) => "game/wild/{number}"
  }
}

// The game that was left at this place, or else a new one.
pub fn open(place: Place, start: Plume) -> Game {
  text = Storage.get(:local, key_of(place)) else return Game(start)
  if resume(start, text) is some(game) { return game }
  save(place, none)
  Game(start)
}

pub fn keep(place: Place, game: Game) { save(place, write_down(game)) }

fn save(place: Place, text: Text?) { _ = Storage.set(:local, key_of(place), text) }
