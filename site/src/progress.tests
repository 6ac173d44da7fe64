import random
import test_tabs { css }
import ./helpers { blow, choose, figures, medals_listed, open_game, says_unsaved, title }

with test_tabs

test "a win at par earns every medal, and leads to the next volcano" {
  tab = open_game()
  blow(tab, "1R")
  expect tab.texts(css(".result h2")) == ["Cleared in 1 gust, ending with 1 bolt"]
  expect tab.count(css(".result .earned")) == 3
  tab.click("Next volcano")
  expect title(tab) == "2. Etna"
  expect figures(tab)[0] == "0 par 2"
  expect tab.is_disabled("Undo")
  tab.back()
  expect title(tab) == "1. Stromboli"
}

test "a slow win misses a medal, and a later one doesn't lose the best score" {
  set_time_limit(120s)
  tab = open_game()
  blow(tab, "4L 1R")
  expect tab.texts(css(".result .earned")) == ["Plume cleared", "Finale of 1 bolt"]
  for gusts in ["1R", "4L 4L 1R"] {
    tab.click("Restart")
    blow(tab, gusts)
  }

  tab.reload()
  tab.click("Volcanoes")
  expect tab.count(css(".volcano .earned")) == 3
  expect tab.count(css(".volcano:first-child .earned")) == 3
}

test "a win is saved even if the player leaves during the lightning" {
  tab = open_game()
  tab.click("Blow layer 1 right")
  tab.visit("/")
  expect title(tab) == "2. Etna"
}

test "a bad address or a damaged save leads to the first volcano" {
  tab = open_game()
  tab.store(:local, "progress", "[oops")
  for address in ["/?volcano=0", "/?volcano=17", "/?volcano=etna"] {
    tab.visit(address)
    expect title(tab) == "1. Stromboli"
  }
}

test "each volcano's medals are judged by its own par, and each record is kept separately" {
  tab = open_game()
  stromboli = `"Stromboli":{"fewest_gusts":5,"longest_finale":4}`
  redoubt = `"Redoubt":{"fewest_gusts":2,"longest_finale":7}`
  tab.store(:local, "progress", `{"by_volcano":{` + stromboli + "," + redoubt + `}}`)
  tab.click("Blow layer 1 right")
  saved_text = tab.stored(:local, "progress") else ""
  expect saved_text.contains(`"Stromboli":{"fewest_gusts":1,"longest_finale":4}`)
  tab.click("Volcanoes")
  expect tab.texts(css(".volcano:nth-child(7) .earned")) == ["Plume cleared", "Par of 2 gusts"]
}

test "a longer finale is saved, even from a slower win" {
  tab = open_game("/?volcano=3")
  tab.store(
    :local,
    "progress",
    `{"by_volcano":{"Sakurajima":{"fewest_gusts":1,"longest_finale":2}}}`,
  )
  blow(tab, "1R 1R", patience: 0s)
  saved_text = tab.stored(:local, "progress") else ""
  expect saved_text.contains(`"Sakurajima":{"fewest_gusts":1,"longest_finale":3}`)
}

test "the last volcano leads on to a wild plume" {
  set_time_limit(120s)
  tab = open_game("/?volcano=16")
  blow(tab, "2R 4L 4L", patience: 6s)
  tab.click("New wild plume")
  expect title(tab).starts_with("Wild plume ")
}

test "wins in two tabs are both kept" {
  set_time_limit(120s)
  (first, second) = (open_game("/?volcano=1"), open_game("/?volcano=2"))
  blow(second, "2L", patience: 0s)
  blow(first, "1R", patience: 0s)
  blow(second, "2L", patience: 0s)
  first.visit("/")
  expect title(first) == "3. Sakurajima"
}

test "a win that couldn't be saved is reported, and is saved with the next one" {
  set_time_limit(120s)
  tab = open_game()
  tab.set_storage_full(true)
  blow(tab, "1R")
  expect says_unsaved(tab)
  tab.set_storage_full(false)
  tab.click("Next volcano")
  blow(tab, "2L 2L", patience: 0s)
  tab.visit("/")
  expect title(tab) == "3. Sakurajima"
}

test "a damaged record costs only its own medals, until that volcano is won again" {
  set_time_limit(120s)
  tab = open_game()
  etna = `"Etna":{"fewest_gusts":2,"longest_finale":1}`
  sakurajima = `"Sakurajima":{"fewest_gusts":"two","longest_finale":3}`
  hekla = `"Hekla":{"fewest_gusts":2,"longest_finale":1}`
  tab.store(:local, "progress", `{"by_volcano":{` + "{etna},{sakurajima},{hekla}" + `}}`)
  if each(true, false) { tab.reload() }
  expect medals_listed(tab) == 6
  blow(tab, "1R", patience: 0s)
  tab.reload()
  expect medals_listed(tab) == 9
  tab.visit("/")
  expect title(tab) == "3. Sakurajima"
  blow(tab, "1R 1R", patience: 0s)
  expect medals_listed(tab) == 12
}

// The last one is a gust and its Undo, which change a game and leave none to be saved.
table Deed   | volcano: Int | gusts: Str | best: Best? {
  stromboli  | 1            | "1R"       | Best { fewest_gusts: 1, longest_finale: 1 }
  quick_taal | 6            | "2L 2L"    | Best { fewest_gusts: 2, longest_finale: 3 }
  grand_taal | 6            | "4R 4R 3R" | Best { fewest_gusts: 3, longest_finale: 5 }
  no_win     | 8            | "1L"       | none
}

data Visit { tab: Int, deed: Deed, is_full: Bool }

// A visit takes a second or two, which is too slow for the hundreds of inputs that a test with
// parameters gets.
fn draw_visits(seed: Int) -> List<Visit> {
  var rng = random.new(seed)
  List.filled_by(5, _ => Visit {
    tab: rng.below(2),
    deed: Deed.all[rng.below(4)],
    is_full: rng.below(3) > 0,
  })
}

fn records_of(deeds: [Deed]) -> Map<Text, Best> {
  var records = Map<Text, Best>()
  for volcano in [1, 6] {
    wins = deeds.filter(deed => deed.volcano == volcano).filter_map(deed => deed.best)
    records[levels[volcano - 1].name] = Best {
      fewest_gusts: wins.map(win => win.fewest_gusts).min() else continue,
      longest_finale: wins.map(win => win.longest_finale).max() else continue,
    }
  }

  records
}

fn medals_of(deeds: [Deed]) -> Int {
  taal = deeds.has(:quick_taal) or deeds.has(:grand_taal)
  [taal, deeds.has(:quick_taal), deeds.has(:grand_taal)].count(it => it)
    + if deeds.has(:stromboli) { 3 } else { 0 }
}

test "whichever tab wins and whenever storage is full, every record is saved or held" {
  set_time_limit(240s)
  visits = draw_visits(each(1..=6))
  tabs = [open_game(), open_game()]
  var safe = List<Deed>(), done = [List<Deed>(), List<Deed>()]

  // Each tab ends with a change that finds room.
  for visit in visits + [0, 1].map(tab => Visit { tab, deed: :no_win, is_full: false }) {
    tab = tabs[visit.tab]
    tab.set_storage_full(visit.is_full)
    choose(tab, visit.deed.volcano)
    tab.press("r")
    blow(tab, visit.deed.gusts, patience: 0s)
    if visit.deed == :no_win { tab.press("z") }
    done[visit.tab].push(visit.deed)
    if not visit.is_full { safe.extend(done[visit.tab]) }

    stored = read_progress(tab.stored(:local, "progress") else "") else Progress {}
    expect stored.by_volcano == records_of(safe)
    expect medals_listed(tab) == medals_of(safe + done[visit.tab])
    for i, either in tabs {
      expect says_unsaved(either) == (records_of(safe + done[i]) != records_of(safe))
    }
  }
}

test "a win sets aside a save that couldn't be read in full" {
  (text, key) = each(
    ("[oops", "progress.unread"),
    (`{"by_volcano":{"Etna":{"fewest_gusts":"two"}}}`, "progress.replaced"),
  )
  tab = open_game()
  tab.store(:local, "progress", text)
  blow(tab, "1R", patience: 0s)
  expect tab.stored_keys(:local).filter(it => it.starts_with("progress.")) == [key]
  expect tab.stored(:local, key) == text and medals_listed(tab) == 3
}

test "a bare address opens the last volcano if only that is left, and then the first" {
  set_time_limit(120s)
  tab = open_game()
  bests = levels[..15].map(level => `"` + level.name + `":{"fewest_gusts":9,"longest_finale":1}`)
  tab.store(:local, "progress", `{"by_volcano":{` + bests.join(",") + `}}`)
  tab.visit("/")
  expect title(tab) == "16. Hunga Tonga"
  blow(tab, "2R 4L 4L", patience: 0s)
  tab.visit("/")
  expect title(tab) == "1. Stromboli" and tab.address() == "/?volcano=1"
}
