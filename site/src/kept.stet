// The unfinished games, which are kept in the browser. Each has a key of its own, so neither damage
// to one game nor another tab's save can cost a different one.
import json
import ./place { Place }
import ./rules/campaign { levels }
import ./rules/game { Game }
import ./rules/plume { Plume }
import ./rules/recent { Recent }
import ./rules/record { resume, write_down }

const recent_key = "recent-wild"

fn key_of(place: Place) -> Text {
  match place {
    :volcano(index) => "game/{levels[index].name}"
    :wild(number) => "game/wild/{number}"
  }
}

// The game that was left at this place, or else a new one.
pub fn open(place: Place, start: Plume) -> Game {
  text = Storage.get(:local, key_of(place)) else return Game(start)
  if resume(start, text) is some(game) { return game }
  save(place, none)
  Game(start)
}

pub fn keep(place: Place, game: Game) { save(place, write_down(game)) }

fn save(place: Place, text: Text?) {
  if not Storage.set(:local, key_of(place), text) { return }
  if place is :wild(number) { update_recent(number, has_game: text is not none) }
}

// If the list is damaged, a new one is begun. The games that it named stay, rather than risk
// dropping the wrong one.
fn update_recent(number: u32, has_game: Bool) {
  var recent = json.try_decode<Recent>(Storage.get(:local, recent_key) else "") else Recent()
  if not has_game {
    recent.forget(number)
  } else if recent.put_first(number) is some(oldest) {
    _ = Storage.set(:local, key_of(:wild(oldest)), none)
  }

  _ = Storage.set(:local, recent_key, json.encode(recent))
}
