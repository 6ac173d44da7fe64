// Keeping unfinished games while storage has room. The rest is in full_storage.tests.
import test_tabs { BrowserTab, css, wait }
import ./helpers {
  SlowStopwatch, blow, caption, choose, description, drawn_heat, drawn_lightning, drawn_plume,
  figures, medals_listed, open_game, press_keys, saved_data,
}
import ./pacing { Stopwatch }

with test_tabs

const redoubt = "/?volcano=7"
const merapi = "/?volcano=8"

test "a game that's left during the lightning can be finished after a reload, and scores the same" {
  set_time_limit(120s)
  tab = open_game("/?volcano=13")
  blow(tab, "2R 3L", patience: 0s)
  tab.reload()
  expect figures(tab) == ["2 par 4", "±8", "1 goal 8"]
  tab.click("Hint")
  expect caption(tab) == "Blow layer 4 left. You can clear the plume in 2 more gusts."
  blow(tab, "4L 4L", patience: 4s)
  expect tab.texts(css(".result h2")) == ["Cleared in 4 gusts, ending with 8 bolts"]
  expect tab.count(css(".result .earned")) == 3
  tab.reload()
  expect figures(tab)[..2] == ["0 par 4", "±9"]
}

test "a game comes back with the same picture, at rest" {
  set_time_limit(120s)
  tab = open_game(redoubt)
  tab.set_reduced_motion(true)
  blow(tab, "1L", patience: 3s)
  left =
    (figures(tab), description(tab), drawn_heat(tab, 2), drawn_lightning(tab), drawn_plume(tab))
  tab.reload()
  expect tab.count(css(".surging")) == 0
  expect left
    == (figures(tab), description(tab), drawn_heat(tab, 2), drawn_lightning(tab), drawn_plume(tab))
}

test "each volcano keeps its own game, which can be undone as far as the start" {
  set_time_limit(120s)
  tab = open_game(redoubt)
  blow(tab, "1L 4R", patience: 0s)
  choose(tab, 8)
  blow(tab, "2L", patience: 0s)
  tab.back()
  expect figures(tab) == ["2 par 2", "±7", "0 goal 8"]
  tab.click("Undo")
  expect figures(tab) == ["1 par 2", "±7", "3 goal 8"]
  tab.click("Undo")
  expect figures(tab)[..2] == ["0 par 2", "±11"] and tab.is_disabled("Undo")
  choose(tab, 8)
  expect figures(tab)[..2] == ["1 par 3", "±7"]
  tab.back()
  expect figures(tab)[0] == "0 par 2"
}

test "what's kept follows a Restart, and an Undo of that or of a win" {
  set_time_limit(120s)
  tab = open_game(redoubt)
  blow(tab, "3R", patience: 0s)
  tab.click("Restart")
  tab.reload()
  expect figures(tab)[0] == "0 par 2"
  blow(tab, "3R", patience: 0s)
  tab.click("Restart")
  tab.click("Undo")
  tab.reload()
  expect figures(tab)[..2] == ["1 par 2", "±10"]
  blow(tab, "2R", patience: 0s)
  tab.click("Undo")
  tab.reload()
  expect figures(tab)[..2] == ["1 par 2", "±10"]
  expect medals_listed(tab) == 3
}

test "of two tabs at one place, the later change is kept, and neither disturbs the other" {
  set_time_limit(120s)
  (first, second) = (open_game(redoubt), open_game(redoubt))
  blow(first, "3R", patience: 200ms)
  expect figures(second)[0] == "0 par 2"

  // These change nothing, so they don't count as later.
  press_keys(second, "z r")
  expect figures(open_game(redoubt))[..2] == ["1 par 2", "±10"]
  blow(second, "1L", patience: 1s)
  expect figures(first)[1] == "±10"
  first.reload()
  expect figures(first)[..2] == ["1 par 2", "±7"]
}

test "games at different places in two tabs are both kept" {
  set_time_limit(120s)
  (first, second) = (open_game(redoubt), open_game(merapi))
  blow(first, "1L", patience: 0s)
  blow(second, "2L", patience: 0s)
  blow(first, "4R", patience: 0s)
  first.visit(merapi)
  second.visit(redoubt)
  expect figures(first)[..2] == ["1 par 3", "±7"]
  expect figures(second)[..2] == ["2 par 2", "±7"]
}

test "a kept game that's damaged, impossible or won is dropped, and costs nothing else" {
  set_time_limit(120s)
  tab = open_game()
  blow(tab, "1R", patience: 0s)
  choose(tab, 8)
  blow(tab, "2L", patience: 0s)
  medals = tab.stored(:local, "progress")
  begun = `{"gusts":[{"layer":1,"wind":"left"}`
  for ending in [`,{"layer":3,"wind":"right"}]}`, `,{"layer":1,"wind":"left"}]}`, ",oops", "]}"] {
    tab.store(:local, "game/Etna", begun + ending)
    tab.visit("/?volcano=2")
    is_sound = ending == "]}"
    expect figures(tab)[..2] == [if is_sound { "1 par 2" } else { "0 par 2" }, "±2"]
    expect (tab.stored(:local, "game/Etna") is not none) == is_sound
    expect tab.stored(:local, "progress") == medals
    tab.visit(merapi)
    expect figures(tab)[..2] == ["1 par 3", "±7"]
  }

  expect medals_listed(tab) == 3
}

fn wild_games(tab: BrowserTab) -> List<Int> {
  tab.stored_keys(:local).filter_map(key => (try key.strip_prefix("game/wild/")).to_int()).sorted()
}

test "ten wild plumes keep their games, and push out no volcano's" {
  set_time_limit(240s)
  tab = open_game(merapi)
  blow(tab, "2L", patience: 0s)
  for number in 1..=11 {
    tab.visit("/?wild={number}")
    blow(tab, "1R", patience: 0s)
  }

  tab.visit("/?wild=2")
  expect figures(tab)[..2] == ["1 par 3", "±6"]
  tab.visit("/?wild=1")
  expect figures(tab)[..2] == ["0 par 3", "±12"]

  // Only a change makes a game recent, and the look at plume 2 was none.
  blow(tab, "1R", patience: 0s)
  expect wild_games(tab) == [1, 3, 4, 5, 6, 7, 8, 9, 10, 11]

  // A plume that's back at its start makes room.
  tab.click("Restart")
  tab.visit("/?wild=2")
  blow(tab, "1R", patience: 0s)
  expect wild_games(tab) == [2, 3, 4, 5, 6, 7, 8, 9, 10, 11]
  tab.visit(merapi)
  expect figures(tab)[..2] == ["1 par 3", "±7"]
}

test "a damaged list of wild plumes costs no game" {
  set_time_limit(120s)
  tab = open_game("/?wild=2")
  blow(tab, "1R", patience: 0s)
  tab.store(:local, "recent-wild", "[oops")
  tab.visit("/?wild=1")
  blow(tab, "1R", patience: 0s)
  expect wild_games(tab) == [1, 2]
}

test "a wild plume's game waits for the forge, whatever is pressed meanwhile"
    with Stopwatch = SlowStopwatch { per_step: 1.2 } {
  set_time_limit(120s)
  tab = open_game("/?wild=0")
  wait(6s)
  blow(tab, "1R", patience: 0s)
  tab.reload()
  press_keys(tab, "down left r z")
  expect caption(tab) == "The mountain stirs…"
  wait(6s)
  expect figures(tab)[0] == "1 par 3"
}

// Players' browsers hold their games and medals in this form.
test "storage has just these keys and texts, and a save without dates still opens" {
  set_time_limit(120s)
  tab = open_game()
  blow(tab, "1R", patience: 200ms)
  choose(tab, 7)
  blow(tab, "1L", patience: 200ms)
  tab.visit("/?wild=2")
  blow(tab, "1R", patience: 200ms)
  tab.click("Mute")
  date_keys = ["changed/Stromboli", "changed/Redoubt", "changed/wild/2"]
  dates = date_keys.filter_map(key => tab.stored(:local, key)?.to_int())
  expect dates.size == 3 and dates[0] < dates[1] < dates[2]
  for key in date_keys { tab.store(:local, key, none) }
  expect saved_data(tab).map(((key, text)) => "{key} {text else ""}") == [
    `game/Redoubt {"gusts":[{"layer":0,"wind":"left"}]}`,
    `game/wild/2 {"gusts":[{"layer":0,"wind":"right"}]}`,
    `muted true`,
    `progress {"by_volcano":{"Stromboli":{"fewest_gusts":1,"longest_finale":1}}}`,
    `recent-wild {"numbers":[2]}`,
  ]

  tab.reload()
  expect figures(tab)[0] == "1 par 3"
  tab.visit(redoubt)
  expect figures(tab)[0] == "1 par 2" and medals_listed(tab) == 3
}
