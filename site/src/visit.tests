// Which plume an address leads to, and waiting for the forge. Replay links are in links.tests.
import test_tabs { css, open_tab, wait }
import ./helpers {
  SlowStopwatch, blow, caption, choose, choose_wild, drawn_plume, figures, open_game, press_keys,
  title,
}
import ./pacing { Stopwatch }
import ./rules/campaign { levels }

with test_tabs

test "a bad address or a damaged save leads to the first volcano" {
  tab = open_game()
  tab.store(:local, "progress", "[oops")
  for address in ["/?volcano=0", "/?volcano=17", "/?volcano=etna"] {
    tab.visit(address)
    expect title(tab) == "1. Stromboli"
  }
}

test "a bare address leads to the first uncleared volcano, and a friend gets a plume from its start" {
  set_time_limit(120s)
  tab = open_game()
  blow(tab, "4L", patience: 0s)
  choose(tab, 7)
  blow(tab, "3R", patience: 0s)
  expect tab.address() == "/?volcano=7"
  expect figures(open_tab(tab.address(), browser: "friend"))[0] == "0 par 2"
  tab.visit("/")
  expect title(tab) == "1. Stromboli" and figures(tab)[0] == "1 par 1"
}

test "a bare address opens the last volcano if only that is left, and then the first" {
  set_time_limit(120s)
  tab = open_game()
  bests = levels[..15].map(level => `"` + level.name + `":{"fewest_gusts":9,"longest_finale":1}`)
  tab.store(:local, "progress", `{"by_volcano":{` + bests.join(",") + `}}`)
  tab.visit("/")
  expect title(tab) == "16. Hunga Tonga"
  blow(tab, "2R 4L 4L", patience: 0s)
  tab.visit("/")
  expect title(tab) == "1. Stromboli" and tab.address() == "/?volcano=1"
}

test "a wild plume is the same after a reload, and can be cleared at par" {
  set_time_limit(120s)
  tab = open_game()
  choose_wild(tab)
  expect title(tab).starts_with("Wild plume ")
  expect tab.address() == title(tab).replace("Wild plume ", "/?wild=")
  first_sight = drawn_plume(tab)
  tab.reload()
  expect drawn_plume(tab) == first_sight
  for _ in 0..3 {
    tab.click("Hint")
    tab.click(css(".hinted"))
  }

  expect figures(tab)[0] == "3 par 3" and tab.is_disabled("Hint")
  expect tab.stored(:local, "progress") is none
}

test "a shared address gives the plume that it always has" {
  set_time_limit(120s)
  tab = open_game("/?wild=99999")
  expect title(tab) == "Wild plume 99999"
  expect drawn_plume(tab) == ["+##..####", "#...+#-#.", ".##+###.#", "#+#..#...", "-##.#.##-"]
  expect figures(tab) == ["0 par 3", "±6", "0 goal 5"]
}

test "a wild plume takes no gusts until it's ready"
    with Stopwatch = SlowStopwatch { per_step: 1.2 } {
  set_time_limit(120s)
  tab = open_game("/?wild=0")
  press_keys(tab, "down left h z")
  expect caption(tab) == "The mountain stirs…" and tab.is_disabled("Hint")
  wait(6s)
  expect caption(tab).starts_with("Nobody has charted this plume.")
  expect figures(tab)[0] == "0 par 3" and tab.is_disabled("Undo")
}

test "a wild plume that's left unfinished never arrives"
    with Stopwatch = SlowStopwatch { per_step: 1.2 } {
  set_time_limit(120s)
  tab = open_game("/?wild=0")
  tab.click("Volcanoes")
  expect caption(tab) == "The mountain stirs…"
  tab.click(css(".volcano:first-child"))
  wait(6s)
  expect title(tab) == "1. Stromboli"
  expect figures(tab) == ["0 par 1", "±3", "0 goal 1"]
}
