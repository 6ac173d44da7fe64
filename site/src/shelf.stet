// One tab's way to the texts of the kept games. Each has a key of its own, so neither damage to one
// game nor another tab's save can cost a different one.
import json
import ./place { Place }
import ./rules/campaign { levels }
import ./rules/recent { Recent }

const recent_key = "recent-wild"

// A change that storage refused, with what storage held in its place.
data Unsaved { place: Place, text: Text?, stale: Text? }

pub type Shelf { unsaved: List<Unsaved> = [] }

pub fn Shelf.new() -> Shelf { Shelf {} }

pub fn Shelf.has_unsaved(self) -> Bool { @unsaved.any(change => change.text != change.stale) }

fn key_of(place: Place) -> Text {
  match place {
    :volcano(index) => "game/{levels[index].name}"
    :wild(number) => "game/wild/{number}"
  }
}

fn stored_at(place: Place) -> Text? { Storage.get(:local, key_of(place)) }

// Leaves out a place where another tab has since saved a later change.
fn Shelf.still_unsaved(self) -> List<Unsaved> {
  @unsaved.filter(change => change.stale == stored_at(change.place))
}

pub fn Shelf.latest_at(self, place: Place) -> Text? {
  change = @still_unsaved().first_where(it => it.place == place) else return stored_at(place)
  change.text
}

// The text is none if the change leaves no game.
pub fn Shelf.keep(edit self, place: Place, text: Text?) {
  earlier = @still_unsaved().filter(change => change.place != place)
  @unsaved.clear()
  for change in earlier { @save(change.place, change.text) }
  @save(place, text)
}

fn Shelf.save(edit self, place: Place, text: Text?) {
  if not store(place, text) {
    @unsaved.push(Unsaved { place, text, stale: stored_at(place) })
  }
}

fn store(place: Place, text: Text?) -> Bool {
  if not Storage.set(:local, key_of(place), text) { return false }
  if place is :wild(number) { update_recent(number, has_game: text is not none) } else { true }
}

// If the list is damaged, a new one is begun. The games that it named stay, rather than risk
// dropping the wrong one.
fn update_recent(number: u32, has_game: Bool) -> Bool {
  var recent = json.try_decode<Recent>(Storage.get(:local, recent_key) else "") else Recent()
  if not has_game {
    recent.forget(number)
  } else if recent.put_first(number) is some(oldest) {
    _ = Storage.set(:local, key_of(:wild(oldest)), none)
  }

  Storage.set(:local, recent_key, json.encode(recent))
}
