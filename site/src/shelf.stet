// One tab's way to the texts of the kept games. Each has a key of its own, so neither damage to one
// game nor another tab's save can cost a different one.
import json
import ./place { Place }
import ./rules/campaign { levels }
import ./rules/recent { Recent }

const recent_key = "recent-wild"

// What a change left at a place. The text is none if that's no game. The date is in milliseconds,
// and is stored even then, so that a tab which holds an older change can tell.
data Entry { text: Text?, date: Int }

// A change that isn't wholly in storage yet. `last_stored` is what storage had at its place when
// this tab last looked, so anything newer there came from another tab.
data Held { place: Place, entry: Entry, last_stored: Entry }

// The latest change comes first.
pub type Shelf { held: List<Held> = [] }

pub fn Shelf.new() -> Shelf { Shelf {} }

// A change that's held only for its date, or for the list of wild plumes, has nothing to lose.
pub fn Shelf.has_unsaved(self) -> Bool {
  @held.any(change => change.entry.text != change.last_stored.text)
}

fn name_of(place: Place) -> Text {
  match place {
    :volcano(index) => levels[index].name
    :wild(number) => "wild/{number}"
  }
}

fn game_key(place: Place) -> Text { "game/{name_of(place)}" }
fn date_key(place: Place) -> Text { "changed/{name_of(place)}" }

// A date that's missing or damaged counts as 0.
fn stored_at(place: Place) -> Entry {
  date = Storage.get(:local, date_key(place))?.to_int() else 0
  Entry { text: Storage.get(:local, game_key(place)), date: Size.of(date) else 0 }
}

// Whether another tab has since saved a change there. A new text shows that even if its date didn't
// fit. A text that's gone doesn't, since a tab that drops a wild game can't see this one's changes.
fn Held.is_overtaken(self) -> Bool {
  now = stored_at(@place)
  now.date > @last_stored.date or (now.text is not none and now.text != @last_stored.text)
}

// Lets go of the changes that other tabs have overtaken.
pub fn Shelf.catch_up(edit self) {
  @held.retain(change => not change.is_overtaken())
  @reread()
}

fn Shelf.reread(edit self) {
  for edit change in @held { change.last_stored = stored_at(change.place) }
}

pub fn Shelf.latest_at(self, place: Place) -> Text? {
  change = @held.first_where(it => it.place == place and not it.is_overtaken())
  (change?.entry else stored_at(place)).text
}

// Holds a change in place of any earlier one there, and then writes out all that there's room for.
pub fn Shelf.put(edit self, place: Place, text: Text?) {
  @catch_up()
  entry = Entry { text, date: @next_date(place) }
  @let_go(place)
  @held.insert(0, Held { place, entry, last_stored: stored_at(place) })

  // One write can make room for another that has just been refused.
  while @write_first_that_fits() is some(written) { @let_go(written) }
  @reread()
}

fn Shelf.let_go(edit self, place: Place) { @held.retain(change => change.place != place) }

// A clock can be set back, and a change still has to come after those that are known.
fn Shelf.next_date(self, place: Place) -> Int {
  var date = max(Clock.now().ms(), stored_at(place).date + 1)
  for change in @held { date = max(date, change.entry.date + 1) }
  for _, listed in @dates_of(stored_recent()) { date = max(date, listed + 1) }
  date
}

// Returns the place of the change that was written, or none if there's no room for any.
fn Shelf.write_first_that_fits(edit self) -> Place? {
  for change in copy @held {
    if @write(change) { return change.place }
  }

  none
}

// Writes the game, the list if it's a wild one, and the date. Returns false at the first of those
// that storage refuses. An eleventh wild game costs the oldest its place.
fn Shelf.write(edit self, change: Held) -> Bool {
  if not Storage.set(:local, game_key(change.place), change.entry.text) { return false }
  if change.place is :wild(number) {
    (recent, pushed_out) = @recent_after(number, change.entry)
    if pushed_out is some(oldest) { @delete_game(:wild(oldest)) }
    if not Storage.set(:local, recent_key, json.encode(recent)) { return false }
  }

  Storage.set(:local, date_key(change.place), "{change.entry.date}")
}

// Its date stays, so that another tab can't bring back an older game there.
fn Shelf.delete_game(edit self, place: Place) {
  _ = Storage.set(:local, game_key(place), none)
  @let_go(place)
}

// The list of wild plumes once this one has changed, and the plume that no longer fits in it.
fn Shelf.recent_after(self, number: u32, entry: Entry) -> (Recent, u32?) {
  var recent = stored_recent()
  var dates = @dates_of(recent)
  dates[number] = entry.date
  pushed_out = if entry.text is none { none } else { recent.put(number, dates) }
  (recent, pushed_out)
}

// The listed plumes that still have games. If the list is damaged, a new one is begun. The games
// that it named stay, rather than risk dropping the wrong one.
fn stored_recent() -> Recent {
  var recent = json.try_decode<Recent>(Storage.get(:local, recent_key) else "") else Recent()
  for number in copy recent.numbers {
    if stored_at(:wild(number)).text is none { recent.forget(number) }
  }

  recent
}

// When each listed game last changed, counting the changes that are held. One whose date is missing
// or damaged is no older than those that are listed after it.
fn Shelf.dates_of(self, recent: Recent) -> Map<u32, Int> {
  var dates = Map<u32, Int>(), date = 0
  for number in reverse recent.numbers {
    date = max(date, stored_at(:wild(number)).date)
    dates[number] = @held.first_where(it => it.place == :wild(number))?.entry.date else date
  }

  dates
}
