import test_tabs { css, wait }
import ./helpers {
  SlowStopwatch, caption, choose_wild, drawn_plume, figures, medals_listed, open_game, press_keys,
  title,
}
import ./pacing { Stopwatch }

test "a wild plume is the same after a reload, and can be cleared at par" with test_tabs {
  set_time_limit(120s)
  tab = open_game()
  choose_wild(tab)
  expect title(tab).starts_with("Wild plume ")
  expect tab.address() == title(tab).replace("Wild plume ", "/?wild=")
  first_sight = drawn_plume(tab)
  tab.reload()
  expect drawn_plume(tab) == first_sight
  for _ in 0..3 {
    tab.click("Hint")
    tab.click(css(".hinted"))
  }

  expect figures(tab)[0] == "3 par 3" and tab.is_disabled("Hint")
  expect tab.stored(:local, "progress") is none
}

test "a shared address gives the plume that it always has" with test_tabs {
  set_time_limit(120s)
  tab = open_game("/?wild=99999")
  expect title(tab) == "Wild plume 99999"
  expect drawn_plume(tab) == ["+##..####", "#...+#-#.", ".##+###.#", "#+#..#...", "-##.#.##-"]
  expect figures(tab) == ["0 par 3", "±6", "0 goal 5"]
}

test "an address names a wild plume only by a number that fits in 32 bits" {
  expect from_query("2", "0") == Place.wild(0)
  expect from_query(none, "4294967295") == Place.wild(4294967295)
  expect from_query(none, each("4294967296", "-1", "1.5", "")) is none
}

test "a wild plume takes no gusts until it's ready"
    with test_tabs, Stopwatch = SlowStopwatch { per_step: 1.2 } {
  set_time_limit(120s)
  tab = open_game("/?wild=0")
  press_keys(tab, "down left h z")
  expect caption(tab) == "The mountain stirs…" and tab.is_disabled("Hint")
  wait(6s)
  expect caption(tab).starts_with("Nobody has charted this plume.")
  expect figures(tab)[0] == "0 par 3" and tab.is_disabled("Undo")
}

test "a wild plume that's left unfinished never arrives"
    with test_tabs, Stopwatch = SlowStopwatch { per_step: 1.2 } {
  set_time_limit(120s)
  tab = open_game("/?wild=0")
  tab.click("Volcanoes")
  expect caption(tab) == "The mountain stirs…"
  tab.click(css(".volcano:first-child"))
  wait(6s)
  expect title(tab) == "1. Stromboli"
  expect figures(tab) == ["0 par 1", "±3", "0 goal 1"]
}

test "a wild plume's win shows its medals, and saves only its date" with test_tabs {
  set_time_limit(120s)
  tab = open_game("/?wild=2")
  for _ in 0..3 {
    tab.click("Hint")
    tab.click(css(".hinted"))
  }

  wait(5s)
  expect tab.texts(css(".result h2")) == ["Cleared in 3 gusts, ending with 10 bolts"]
  expect tab.count(css(".result .earned")) == 3 and tab.is_visible("New wild plume")
  expect medals_listed(tab) == 0
  expect tab.stored(:local, "game/wild/2") is none and tab.stored(:local, "progress") is none
  expect tab.stored(:local, "changed/wild/2") is not none
}
