import test_tabs { BrowserTab, css, wait }
import ./helpers {
  blow, caption, description, drawn_heat, drawn_lightning, drawn_plume, figures, medals_listed,
  open_game, title,
}

with test_tabs

const redoubt = "/?volcano=7"
const merapi = "/?volcano=8"

fn choose(tab: BrowserTab, volcano: Int) {
  tab.click("Volcanoes")
  tab.click(css(".volcano:nth-child({volcano})"))
}

test "a game that's left during the lightning can be finished after a reload, and scores the same" {
  set_time_limit(120s)
  tab = open_game("/?volcano=13")
  blow(tab, "2R 3L", patience: 0s)
  tab.reload()
  expect figures(tab) == ["2 par 4", "±8", "1 goal 8"]
  tab.click("Hint")
  expect caption(tab) == "Blow layer 4 left. You can clear the plume in 2 more gusts."
  blow(tab, "4L 4L", patience: 4s)
  expect tab.texts(css(".result h2")) == ["Cleared in 4 gusts, ending with 8 bolts"]
  expect tab.count(css(".result .earned")) == 3
  tab.reload()
  expect figures(tab)[..2] == ["0 par 4", "±9"]
}

test "a game comes back with the same picture, at rest" {
  set_time_limit(120s)
  tab = open_game(redoubt)
  tab.set_reduced_motion(true)
  blow(tab, "1L", patience: 3s)
  left =
    (figures(tab), description(tab), drawn_heat(tab, 2), drawn_lightning(tab), drawn_plume(tab))
  tab.reload()
  expect tab.count(css(".surging")) == 0
  expect left
    == (figures(tab), description(tab), drawn_heat(tab, 2), drawn_lightning(tab), drawn_plume(tab))
}

test "each volcano keeps its own game, which can be undone as far as the start" {
  set_time_limit(120s)
  tab = open_game(redoubt)
  blow(tab, "1L 4R", patience: 0s)
  choose(tab, 8)
  blow(tab, "2L", patience: 0s)
  tab.back()
  expect figures(tab) == ["2 par 2", "±7", "0 goal 8"]
  tab.click("Undo")
  expect figures(tab) == ["1 par 2", "±7", "3 goal 8"]
  tab.click("Undo")
  expect figures(tab)[..2] == ["0 par 2", "±11"] and tab.is_disabled("Undo")
  choose(tab, 8)
  expect figures(tab)[..2] == ["1 par 3", "±7"]
  tab.back()
  expect figures(tab)[0] == "0 par 2"
}

test "what's kept follows a Restart, and an Undo of that or of a win" {
  set_time_limit(120s)
  tab = open_game(redoubt)
  blow(tab, "3R", patience: 0s)
  tab.click("Restart")
  tab.reload()
  expect figures(tab)[0] == "0 par 2"
  blow(tab, "3R", patience: 0s)
  tab.click("Restart")
  tab.click("Undo")
  tab.reload()
  expect figures(tab)[..2] == ["1 par 2", "±10"]
  blow(tab, "2R", patience: 0s)
  tab.click("Undo")
  tab.reload()
  expect figures(tab)[..2] == ["1 par 2", "±10"]
  expect medals_listed(tab) == 3
}

test "a bare address leads to the first uncleared volcano, and a friend gets a plume from its start" {
  set_time_limit(120s)
  tab = open_game()
  blow(tab, "4L", patience: 0s)
  choose(tab, 7)
  blow(tab, "3R", patience: 0s)
  expect tab.address() == redoubt
  expect figures(test_tabs.open_tab(redoubt, browser: "friend"))[0] == "0 par 2"
  tab.visit("/")
  expect title(tab) == "1. Stromboli" and figures(tab)[0] == "1 par 1"
}

test "of two tabs at one place, the later change is kept, and neither disturbs the other" {
  set_time_limit(120s)
  (first, second) = (open_game(redoubt), open_game(redoubt))
  blow(first, "3R", patience: 200ms)
  expect figures(second)[0] == "0 par 2"

  // These change nothing, so they don't count as later.
  for key in ["z", "r"] { second.press(key) }
  expect figures(open_game(redoubt))[..2] == ["1 par 2", "±10"]
  blow(second, "1L", patience: 1s)
  expect figures(first)[1] == "±10"
  first.reload()
  expect figures(first)[..2] == ["1 par 2", "±7"]
}

test "games at different places in two tabs are both kept" {
  set_time_limit(120s)
  (first, second) = (open_game(redoubt), open_game(merapi))
  blow(first, "1L", patience: 0s)
  blow(second, "2L", patience: 0s)
  blow(first, "4R", patience: 0s)
  first.visit(merapi)
  second.visit(redoubt)
  expect figures(first)[..2] == ["1 par 3", "±7"]
  expect figures(second)[..2] == ["2 par 2", "±7"]
}

test "a kept game that's damaged, impossible or won is dropped, and costs nothing else" {
  set_time_limit(120s)
  tab = open_game()
  blow(tab, "1R", patience: 0s)
  choose(tab, 8)
  blow(tab, "2L", patience: 0s)
  medals = tab.stored(:local, "progress")
  begun = `{"gusts":[{"layer":1,"wind":"left"}`
  for ending in [`,{"layer":3,"wind":"right"}]}`, `,{"layer":1,"wind":"left"}]}`, ",oops", "]}"] {
    tab.store(:local, "game/Etna", begun + ending)
    tab.visit("/?volcano=2")
    is_sound = ending == "]}"
    expect figures(tab)[..2] == [if is_sound { "1 par 2" } else { "0 par 2" }, "±2"]
    expect (tab.stored(:local, "game/Etna") is not none) == is_sound
    expect tab.stored(:local, "progress") == medals
    tab.visit(merapi)
    expect figures(tab)[..2] == ["1 par 3", "±7"]
  }

  expect medals_listed(tab) == 3
}
