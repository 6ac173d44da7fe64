// What the page does when storage is full: its warning, and the games and medals that it holds.
import random
import test_tabs { BrowserTab, becomes_true, css, role }
import ./helpers {
  blow, choose, choose_wild, description, figures, medals_listed, open_game, saved_data,
  says_unsaved, title,
}
import ./rules/campaign { levels }
import ./rules/records { Best, Progress, read_progress }

with test_tabs

const warning = "Your changes couldn't be saved on this device."

fn times_warned(tab: BrowserTab) -> Int { tab.screen().split_text(warning).list().size - 1 }

// Plays these gusts in a new tab while storage is full, and then makes room.
fn play_unsaved(address: Str, gusts: Str) -> BrowserTab {
  tab = open_game(address)
  tab.set_storage_full(true)
  blow(tab, gusts)
  tab.set_storage_full(false)
  expect says_unsaved(tab)
  tab
}

// Uses up Chromium's quota, so that unlike with `set_storage_full`, removing a game makes room.
fn fill_storage(tab: BrowserTab) {
  used = saved_data(tab).sum(((key, text)) => key.size + (text?.size else 0))
  tab.store(:local, "filler", "x".repeat(5 * 1024 * 1024 - "filler".size - used))
}

fn gusts_once_forged(tab: BrowserTab) -> Text {
  expect becomes_true(60s, () => tab.count(css(".figures")) == 1)
  figures(tab)[0].cut(' ').0
}

test "Mute works without a warning, and an unsaved win brings one that can't be dismissed" {
  set_time_limit(120s)
  tab = open_game()
  (width, height) = each((390, 800), (844, 390))
  tab.resize(width, height)
  tab.set_storage_full(true)
  tab.click("Mute")
  expect tab.is_visible("Unmute") and not says_unsaved(tab)
  blow(tab, "1R")
  expect times_warned(tab) == 1 and tab.texts(css("footer .notice")) == [warning]
  expect tab.count(role(:button, "Dismiss")) == 0
  tab.click("Unmute")
  expect tab.is_visible("Mute") and times_warned(tab) == 1
}

test "a wild plume that's back at its start has nothing to warn of" {
  set_time_limit(120s)
  tab = open_game("/?wild=2")
  tab.set_storage_full(true)
  blow(tab, "1L", patience: 0s)
  expect says_unsaved(tab)
  tab.click("Undo")
  expect not says_unsaved(tab)
}

test "the warning lasts through a replay, and goes while the game is the one that's saved" {
  set_time_limit(120s)
  tab = open_game("/?volcano=13")
  blow(tab, "2R 3L", patience: 0s)
  fill_storage(tab)
  blow(tab, "1L 1L", patience: 0s)
  expect says_unsaved(tab)
  for label in ["Replay", "Previous rest", "Previous rest"] { tab.click(label) }
  expect says_unsaved(tab)
  tab.click("Play from here")
  expect figures(tab)[0] == "2 par 4" and not says_unsaved(tab)
  tab.click("Undo")
  expect figures(tab)[0] == "4 par 4" and says_unsaved(tab)
  tab.reload()
  expect figures(tab)[0] == "2 par 4" and not says_unsaved(tab)
}

test "when storage is full, the page says so, plays on, and saves the game once there's room" {
  set_time_limit(120s)
  tab = open_game(each("/?volcano=7", "/?wild=2"))
  blow(tab, "1L", patience: 0s)
  expect not says_unsaved(tab)
  tab.set_storage_full(true)
  blow(tab, "4R 4R", patience: 0s)
  tab.click("Undo")
  expect says_unsaved(tab)
  left = description(tab)
  choose(tab, 8)
  tab.back()
  expect description(tab) == left

  tab.set_storage_full(false)
  choose(tab, 8)
  blow(tab, "2L", patience: 0s)
  expect not says_unsaved(tab)
  tab.reload()
  tab.back()
  expect description(tab) == left and figures(tab)[0].starts_with("2 par")
}

test "a game that storage was too full for never replaces another tab's later one" {
  set_time_limit(120s)
  (first, second) = (open_game("/?volcano=7"), open_game("/?volcano=7"))
  first.set_storage_full(true)
  blow(first, "3R", patience: 0s)
  expect says_unsaved(first)
  first.set_storage_full(false)
  blow(second, "1L", patience: 0s)
  choose(first, 8)
  blow(first, "2L", patience: 0s)
  first.back()
  expect figures(first)[..2] == ["1 par 2", "±7"]
}

test "an unsaved game gives way to another tab's later win or Restart" {
  set_time_limit(120s)
  first = play_unsaved("/?volcano=7", "1L 4R")
  second = open_game("/?volcano=7")
  is_won = each(true, false)
  blow(second, if is_won { "3R 2R" } else { "5L" }, patience: 0s)
  if not is_won { second.click("Restart") }
  choose(first, 8)
  was_warned = says_unsaved(first)
  blow(first, "1L", patience: 0s)
  second.reload()
  expect figures(second)[0] == "0 par 2" and medals_listed(second) == if is_won { 3 } else { 0 }
  expect not was_warned and not says_unsaved(first)
}

test "a wild game whose latest gusts are unsaved isn't dropped as the oldest" {
  set_time_limit(240s)
  tab = open_game("/?volcano=7")
  blow(tab, "1L 4R", patience: 0s)
  for number in 1..=10 {
    tab.visit("/?wild={number}")
    blow(tab, "1L", patience: 0s)
  }

  tab.visit("/?wild=1")
  fill_storage(tab)
  blow(tab, "1L 1L 1L 1L 1L", patience: 0s)
  choose(tab, 7)
  tab.click("Restart")
  choose_wild(tab)
  expect gusts_once_forged(tab) == "0"
  blow(tab, "1L", patience: 0s)
  for _ in 0..2 { tab.back() }
  expect title(tab) == "Wild plume 1" and gusts_once_forged(tab) == "6" and says_unsaved(tab)

  tab.store(:local, "filler", none)
  blow(tab, "1L", patience: 0s)
  expect not says_unsaved(tab)
  for number in 1..=10 {
    tab.visit("/?wild={number}")
    expect gusts_once_forged(tab) == match number {
      1 => "7"
      2 => "0"
      else => "1"
    }
  }
}

test "a win that couldn't be saved is reported, and is saved with the next one" {
  set_time_limit(120s)
  tab = open_game()
  tab.set_storage_full(true)
  blow(tab, "1R")
  expect says_unsaved(tab)
  tab.set_storage_full(false)
  tab.click("Next volcano")
  blow(tab, "2L 2L", patience: 0s)
  tab.visit("/")
  expect title(tab) == "3. Sakurajima"
}

test "unsaved medals are saved at the next gust, and not before" {
  set_time_limit(120s)
  tab = play_unsaved("/", "1R")
  tab.click("Next volcano")
  expect says_unsaved(tab)
  blow(tab, "1R", patience: 0s)
  expect not says_unsaved(tab)
  tab.reload()
  expect medals_listed(tab) == 3 and figures(tab)[0] == "1 par 2"
}

test "unsaved medals and later ones join another tab's" {
  set_time_limit(120s)
  first = play_unsaved("/", "1R")
  blow(open_game("/?volcano=2"), "2L 2L", patience: 0s)
  expect medals_listed(first) == 6
  for volcano in [3, 4] {
    choose(first, volcano)
    blow(first, "1R 1R", patience: 0s)
  }

  expect not says_unsaved(first) and medals_listed(first) == 12
  first.reload()
  expect not says_unsaved(first) and medals_listed(first) == 12
}

test "a volcano keeps one tab's fewest gusts and the other's longest finale" {
  set_time_limit(120s)
  first = play_unsaved("/?volcano=6", "2L 2L")
  blow(open_game("/?volcano=6"), "4R 4R 3R", patience: 0s)
  choose(first, 8)
  blow(first, "1L", patience: 0s)
  first.reload()
  expect medals_listed(first) == 3
}

// The last one is a gust and its Undo, which change a game and leave none to be saved.
table Deed   | volcano: Int | gusts: Str | best: Best? {
  stromboli  | 1            | "1R"       | Best { fewest_gusts: 1, longest_finale: 1 }
  quick_taal | 6            | "2L 2L"    | Best { fewest_gusts: 2, longest_finale: 3 }
  grand_taal | 6            | "4R 4R 3R" | Best { fewest_gusts: 3, longest_finale: 5 }
  no_win     | 8            | "1L"       | none
}

data Visit { tab: Int, deed: Deed, is_full: Bool }

// A visit takes a second or two, which is too slow for the hundreds of inputs that a test with
// parameters gets.
fn draw_visits(seed: Int) -> List<Visit> {
  var rng = random.new(seed)
  List.filled_by(5, _ => Visit {
    tab: rng.below(2),
    deed: Deed.all[rng.below(4)],
    is_full: rng.below(3) > 0,
  })
}

fn records_of(deeds: [Deed]) -> Map<Text, Best> {
  var records = Map<Text, Best>()
  for volcano in [1, 6] {
    wins = deeds.filter(deed => deed.volcano == volcano).filter_map(deed => deed.best)
    records[levels[volcano - 1].name] = Best {
      fewest_gusts: wins.map(win => win.fewest_gusts).min() else continue,
      longest_finale: wins.map(win => win.longest_finale).max() else continue,
    }
  }

  records
}

fn medals_of(deeds: [Deed]) -> Int {
  taal = deeds.has(:quick_taal) or deeds.has(:grand_taal)
  [taal, deeds.has(:quick_taal), deeds.has(:grand_taal)].count(it => it)
    + if deeds.has(:stromboli) { 3 } else { 0 }
}

test "whichever tab wins and whenever storage is full, every record is saved or held" {
  set_time_limit(240s)
  visits = draw_visits(each(1..=6))
  tabs = [open_game(), open_game()]
  var safe = List<Deed>(), done = [List<Deed>(), List<Deed>()]

  // Each tab ends with a change that finds room.
  for visit in visits + [0, 1].map(tab => Visit { tab, deed: :no_win, is_full: false }) {
    tab = tabs[visit.tab]
    tab.set_storage_full(visit.is_full)
    choose(tab, visit.deed.volcano)
    tab.press("r")
    blow(tab, visit.deed.gusts, patience: 0s)
    if visit.deed == :no_win { tab.press("z") }
    done[visit.tab].push(visit.deed)
    if not visit.is_full { safe.extend(done[visit.tab]) }

    stored = read_progress(tab.stored(:local, "progress") else "") else Progress {}
    expect stored.by_volcano == records_of(safe)
    expect medals_listed(tab) == medals_of(safe + done[visit.tab])
    for i, either in tabs {
      expect says_unsaved(either) == (records_of(safe + done[i]) != records_of(safe))
    }
  }
}
