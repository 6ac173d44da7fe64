// Draws long runs of changes while room comes and goes, and checks every place after each.
import clock { FakeClock }
import page { StorageArea }
import random

// Like a browser's, this refuses a write that would grow it past its quota.
type TightStorage { texts: Map<Text, Text> = Map(), room: Int? = none }

TightStorage is Storage {
  forward set_if_unchanged, keys, get_file, set_file, files

  fn get(self, _area: StorageArea, key: Str) -> Text? { @texts.get(key) }

  fn set(edit self, _area: StorageArea, key: Str, value: Str?) -> Bool {
    growth = (value.map(text => key.size + text.size) else 0)
      - (@texts.get(key).map(text => key.size + text.size) else 0)
    if @room is some(room) {
      if growth > room { return false }
      @room = room - growth
    }

    if value is some(text) { @texts[key] = text } else { _ = @texts.swap_remove(key) }
    true
  }
}

with Storage = TightStorage {}, Clock = FakeClock()

const places: List<Place> =
  [Place.volcano(0), :volcano(1)] + List.filled_by(13, i => Place.wild(u32(8 * i + 1)))

// The last change at a place. `may_be_dropped` says that it has had ten newer wild games.
data Change {
  tab: Int,
  place: Place,
  text: Text?,
  has_found_room: Bool,
  may_be_dropped: Bool = false,
}

fn Change.is_wild_game(self) -> Bool { @place is :wild(_) and @text is not none }

fn Change.allows(self, found: Text?) -> Bool {
  found == @text or (@may_be_dropped and found is none)
}

// `changes` has the oldest first.
fn note(edit changes: List<Change>, change: Change) {
  changes.retain(earlier => earlier.place != change.place)
  changes.push(change)
  for i in 0..changes.size {
    newer = changes[i + 1..].count(it => it.is_wild_game())
    if changes[i].is_wild_game() and newer >= 10 { changes[i].may_be_dropped = true }
    if change.has_found_room and changes[i].tab == change.tab { changes[i].has_found_room = true }
  }
}

// Ten wild games in the form that players' browsers already hold.
fn store_old_games() -> List<Change> {
  var changes = List<Change>()
  for number in [1, 9, 17, 25, 33, 41, 49, 57, 65, 73] {
    expect Storage.set(:local, "game/wild/{number}", "old")
    changes.push(Change { tab: 0, place: :wild(u32(number)), text: "old", has_found_room: true })
  }

  expect Storage.set(:local, "recent-wild", `{"numbers":[73,65,57,49,41,33,25,17,9,1]}`)
  changes
}

test "only a later change there, or ten newer wild games, can cost a game" (
  seed: u32,
  has_two_tabs: Bool,
) {
  var rng = random.new(seed), tabs = [Shelf(), Shelf()]
  var changes = if rng.below(2) == 0 { store_old_games() } else { List<Change>() }
  reloaded = Shelf()
  for _ in 0..120 {
    // Only the order of two tabs' wild games may depend on the clock's going forward.
    Clock.ms += if has_two_tabs { 1000 } else { 1000 * (rng.below(5) - 2) }
    if rng.below(8) == 0 {
      Storage.room = [none, some(0), some(rng.below(150))][rng.below(3)]
    }

    has_found_room = Storage.room is none
    tab = if has_two_tabs { rng.below(2) } else { 0 }
    place = places[rng.below(places.size)]

    // If both tabs change one place while storage is full, either change may be kept.
    is_contested = changes.any(it => it.place == place and it.tab != tab and not it.has_found_room)
    if is_contested and not has_found_room { continue }

    text: Text? = if rng.below(6) == 0 { none } else { "gust ".repeat(5 + 10 * rng.below(4)) }
    tabs[tab].put(place, text)
    note(edit changes, Change { tab, place, text, has_found_room })

    for change in changes {
      expect change.allows(tabs[change.tab].latest_at(change.place))
      if change.has_found_room {
        expect [tabs[0], tabs[1], reloaded].all(it => change.allows(it.latest_at(change.place)))
      }
    }

    expect tabs[tab].has_unsaved()
      == places.any(it => tabs[tab].latest_at(it) != reloaded.latest_at(it))
    if has_found_room { expect not tabs[tab].has_unsaved() }
    if changes.all(it => it.has_found_room) {
      expect places.count(it => it is :wild(_) and reloaded.latest_at(it) is not none) <= 10
    }
  }
}

test "a later change that leaves the text as it was still wins, even if the clock has gone back" {
  (place, text) = (each(places[0], places[2]), each(none, some("1L")))
  var first = Shelf(), second = Shelf()
  if text is not none { first.put(place, text) }
  Storage.room = 0
  first.put(place, "1L 4R")
  Storage.room = none
  Clock.ms += each(-3_600_000, 0, 1000)
  second.put(place, text)
  first.catch_up()
  expect not first.has_unsaved()
  first.put(places[1], "2L")
  expect Shelf().latest_at(place) == text
}

test "if two tabs both hold changes at one place, one is kept and neither goes on warning" {
  var tabs = [Shelf(), Shelf()]
  Storage.room = 0
  for i in 0..2 { tabs[i].put(places[0], "game {i}") }
  Storage.room = none
  saver = each(0, 1)
  tabs[saver].put(places[1], "2L")
  tabs[1 - saver].catch_up()
  expect tabs.all(tab => tab.latest_at(places[0]) == "game {saver}" and not tab.has_unsaved())
}

test "making room by clearing all of storage costs no held game" {
  var tab = Shelf()
  tab.put(places[2], "1L")
  Storage.room = 0
  tab.put(places[2], "1L 4R")
  Storage.texts.clear()
  Storage.room = none
  tab.put(places[0], "2L")
  expect Shelf().latest_at(places[2]) == "1L 4R"
}

test "a change that makes room saves a held game at once" {
  var tab = Shelf()
  tab.put(places[0], "gust ".repeat(20))
  Storage.room = 0
  tab.put(places[1], "2L")
  tab.put(places[0], none)
  expect not tab.has_unsaved() and Shelf().latest_at(places[1]) == "2L"
}

test "a damaged date doesn't make a wild game the oldest" {
  var tab = Shelf()
  for number in u32(1)..=10 { tab.put(:wild(number), "1L") }
  Storage.texts["changed/wild/5"] = each("oops", "-1", "9223372036854775807", "72057594037927936")
  tab.put(:wild(11), "1L")
  for number in u32(1)..=11 {
    expect (tab.latest_at(:wild(number)) is none) == (number == 1)
  }
}
