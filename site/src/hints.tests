// The help that a player gets: hints, and the warning of stranded pockets.
import test_tabs { css, wait }
import ./helpers { SlowStopwatch, blow, caption, open_game }
import ./pacing { Stopwatch }

with test_tabs

test "a hint names a gust and marks its arrow, until the plume changes" {
  tab = open_game("/?volcano=2")
  tab.click("Hint")
  expect caption(tab) == "Blow layer 2 left. You can clear the plume in 2 more gusts."
  expect tab.attribute(css(".hinted"), "aria-label") == "Blow layer 2 left"
  tab.click("Blow layer 1 left")
  expect tab.count(css(".hinted")) == 0
}

test "hints lead back from a wrong turn" {
  tab = open_game()
  tab.click("Blow layer 1 left")
  for gusts_left in ["2 more gusts.", "1 more gust."] {
    tab.click("Hint")
    expect caption(tab).ends_with(gusts_left)
    tab.click(css(".hinted"))
  }

  expect tab.is_disabled("Hint")
}

test "a hint looks four gusts ahead, and following the hints takes just that many" {
  set_time_limit(120s)
  tab = open_game("/?volcano=2")
  blow(tab, "2R 1L", patience: 0s)
  for gusts_left in ["4 more gusts.", "3 more gusts.", "2 more gusts.", "1 more gust."] {
    tab.click("Hint")
    expect caption(tab).ends_with("You can clear the plume in {gusts_left}")
    tab.click(css(".hinted"))
  }

  expect tab.is_disabled("Hint")
}

test "a hint keeps to the known solution only while the player does" {
  tab = open_game("/?volcano=2")
  tab.click("Blow layer 2 left")
  tab.click("Hint")
  expect caption(tab) == "Blow layer 2 left. You can clear the plume in 1 more gust."
  tab.click("Undo")
  tab.click("Blow layer 2 right")
  tab.click("Hint")
  expect caption(tab) == "Blow layer 2 left. You can clear the plume in 3 more gusts."
}

test "a hint admits it when it finds no way" {
  tab = open_game("/?volcano=4")
  blow(tab, "1R 3L 3L", patience: 0s)
  tab.click("Hint")
  expect caption(tab) == "No 4 gusts can clear the plume from here. Try Undo."
}

test "a slow hint arrives in the end" with Stopwatch = SlowStopwatch { per_step: 2.0 } {
  set_time_limit(120s)
  tab = open_game("/?volcano=2")
  blow(tab, "2R 1L", patience: 0s)
  tab.click("Hint")
  expect caption(tab) == "Reading the wind…"
  wait(2s)
  expect caption(tab).ends_with("in 4 more gusts.")
}

test "a slow hint is dropped once its plume has gone"
    with Stopwatch = SlowStopwatch { per_step: 2.0 } {
  set_time_limit(120s)
  tab = open_game("/?volcano=2")
  blow(tab, "2R 1L", patience: 0s)
  tab.click("Hint")
  expect caption(tab) == "Reading the wind…"
  tab.click(each("Blow layer 1 left", "Undo", "Restart"))
  wait(2s)
  expect caption(tab).starts_with("A cell of thin ash")
  expect tab.count(css(".hinted")) == 0
}

test "the player is told once the last pockets are stranded" {
  tab = open_game("/?volcano=4")
  blow(tab, "1R 3L", patience: 1s)
  expect caption(tab).starts_with("A channel stays put")
  blow(tab, "3L", patience: 1s)
  expect caption(tab).starts_with("The channels have gone cold")
}
