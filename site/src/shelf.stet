// One tab's way to the texts of the kept games. Each has a key of its own, so neither damage to one
// game nor another tab's save can cost a different one.
import json
import ./place { Place }
import ./rules/campaign { levels }
import ./rules/recent { Recent }

const recent_key = "recent-wild"

// The text is none if the change left no game. The date is in milliseconds, and `stale` is what
// storage has in the change's place.
data Held { place: Place, text: Text?, date: Int, stale: Text? }

// The changes that aren't wholly in storage yet, beginning with the latest.
pub type Shelf { held: List<Held> = [] }

pub fn Shelf.new() -> Shelf { Shelf {} }

pub fn Shelf.has_unsaved(self) -> Bool { @held.any(change => change.text != change.stale) }

fn name_of(place: Place) -> Text {
  match place {
    :volcano(index) => levels[index].name
    :wild(number) => "wild/{number}"
  }
}

fn game_key(place: Place) -> Text { "game/{name_of(place)}" }
fn date_key(place: Place) -> Text { "changed/{name_of(place)}" }

fn stored_at(place: Place) -> Text? { Storage.get(:local, game_key(place)) }

fn stored_date(place: Place) -> Size? {
  Size.of(try Storage.get(:local, date_key(place))?.to_int())
}

// Whether another tab has since saved a later change there.
fn Held.is_overtaken(self) -> Bool { @stale != stored_at(@place) }

pub fn Shelf.latest_at(self, place: Place) -> Text? {
  change = @held.first_where(it => it.place == place) else return stored_at(place)
  if change.is_overtaken() { stored_at(place) } else { change.text }
}

pub fn Shelf.keep(edit self, place: Place, text: Text?) {
  @held.retain(change => not change.is_overtaken())

  // A clock can be set back, and this still has to come after the changes that are known.
  newest = (@dates_of(stored_recent()).values() + @held.map(change => change.date)).max() else 0
  date = max(Clock.now().ms(), newest + 1)
  @held.retain(change => change.place != place)
  @held.insert(0, Held { place, text, date, stale: stored_at(place) })

  // One save can make room for another that has just been refused.
  while @save_one() {}
  for edit change in @held { change.stale = stored_at(change.place) }
}

// Returns false if there's no room for any.
fn Shelf.save_one(edit self) -> Bool {
  for change in copy @held {
    if @store(change) {
      @held.retain(other => other.place != change.place)
      return true
    }
  }

  false
}

fn Shelf.store(edit self, change: Held) -> Bool {
  if not Storage.set(:local, game_key(change.place), change.text) { return false }
  :wild(number) = change.place else return true
  var recent = stored_recent()
  var dates = @dates_of(recent)
  dates[number] = change.date
  if change.text is not none and recent.put(number, dates) is some(oldest) {
    _ = Storage.set(:local, game_key(:wild(oldest)), none)
    @held.retain(other => other.place != :wild(oldest))
  }

  Storage.set(:local, recent_key, json.encode(recent))
    and Storage.set(:local, date_key(change.place), "{change.date}")
}

// The listed plumes that still have games. If the list is damaged, a new one is begun. The games
// that it named stay, rather than risk dropping the wrong one.
fn stored_recent() -> Recent {
  var recent = json.try_decode<Recent>(Storage.get(:local, recent_key) else "") else Recent()
  for number in copy recent.numbers {
    if stored_at(:wild(number)) is none { recent.forget(number) }
  }

  recent
}

// When each listed game last changed, counting the changes that are held. One whose date is missing
// or damaged is no older than those that are listed after it.
fn Shelf.dates_of(self, recent: Recent) -> Map<u32, Int> {
  var dates = Map<u32, Int>(), date = 0
  for number in reverse recent.numbers {
    date = max(date, stored_date(:wild(number)) else 0)
    dates[number] = @held.first_where(it => it.place == :wild(number))?.date else date
  }

  dates
}
