import test_tabs { BrowserTab, css, wait }
import ./helpers {
  SlowStopwatch, blow, caption, choose, color_in, description, drawn_heat, drawn_plume, figures,
  layout_of, open_game, press_keys, saved_data, swipe, title,
}
import ./pacing { Stopwatch }
import ./picture/geometry { Point }

with test_tabs

// The cells that have the white disc of a cost, which is lower in a pocket.
fn drawn_costs(tab: BrowserTab) -> List<Int> {
  wait(200ms)
  layout = layout_of(tab)
  List.filled_by(9 * layout.layers, cell => Int(cell)).filter(cell => {
    [0.0, 0.34].any(
      y => [-0.14, 0.14].all(x => color_in(tab, layout, cell, Point { x, y }).g == 239)
    )
  })
}

test "a win can be gone through a bolt at a time, and Done returns to its result" {
  set_time_limit(120s)
  tab = open_game("/?volcano=8")
  blow(tab, "2L 4L 2L", patience: 3s)
  tab.click("Replay")
  expect caption(tab) == "Gust 3, bolt 1 of 5: +3 and −1 supply 4, and the path costs 3."
  expect tab.count(css(".result")) == 0
  tab.click("Next step")
  expect caption(tab) == "Gust 3, bolt 2 of 5: +2 and −3 supply 5, and the path costs 5."
  expect figures(tab) == ["3 par 3", "±6", "2 goal 5"]
  expect description(tab).ends_with(
    "The path, from the positive end: layer 3, place 5, costs 0; layer 2, place 5, costs 0; "
      + "layer 2, place 6, costs 0; layer 2, place 7, costs 1; layer 1, place 8, costs 3; "
      + "layer 1, place 9, costs 1."
  )
  expect drawn_costs(tab) == [7, 8, 13, 14, 15, 22]
  for key in ["down", "right", "down"] {
    tab.press(key)
    expect caption(tab) == "Gust 3 blew layer 2 left. The plume is clear."
    expect figures(tab) == ["3 par 3", "±0", "5 goal 5"]
  }

  expect tab.is_disabled("Next step") and tab.is_disabled("Next rest") and drawn_costs(tab) == []
  tab.click("Done")
  expect tab.texts(css(".result h2")) == ["Cleared in 3 gusts, ending with 5 bolts"]
}

test "the buttons move by a step or a rest, and stop at the start" {
  set_time_limit(120s)
  tab = open_game("/?volcano=8")
  start = (figures(tab), description(tab), drawn_plume(tab))
  blow(tab, "2L 4L 2L", patience: 0s)
  press_keys(tab, "v down")
  for _ in 1..10 {
    expect not caption(tab).starts_with("The start.")
    tab.click("Previous step")
  }

  expect tab.is_disabled("Previous step") and tab.is_disabled("Previous rest")
  press_keys(tab, "left up")
  expect caption(tab).starts_with("The start.")
  expect (figures(tab), description(tab), drawn_plume(tab)) == start
  for (label, gusts) in [("Next rest", 1), ("Next rest", 2), ("Previous rest", 1)] {
    tab.click(label)
    expect caption(tab).starts_with("Gust {gusts} blew") and figures(tab)[0] == "{gusts} par 3"
  }
}

test "hot cells count their gusts at a rest, and not at a bolt" {
  set_time_limit(120s)
  tab = open_game("/?volcano=4")
  blow(tab, "1R 3L 1R", patience: 0s)
  tab.press("v")
  expect caption(tab) == "Gust 3, bolt 1 of 1: +1 and −1 supply 2, and the path costs 2."
  costs = description(tab).split_text(", costs ").list()[1..].map(rest => Text(rest[..1]))
  expect costs.join(" ") == "1 0 0 0 0 0 0 1"
  expect description(tab).contains("Layer 3: thick, thick, thin, thick (hot), ")
  expect drawn_costs(tab) == [0, 1, 2, 11, 21, 30, 31, 41] and drawn_heat(tab, 1) == []
  tab.press("left")
  wait(200ms)
  expect caption(tab) == "Gust 2 blew layer 3 left. Par is out of reach."
  expect description(tab).contains("Layer 3: thick, thick, thin, thick (hot for 1 gust), ")
  expect drawn_heat(tab, 1) == [1, 2, 11, 21, 30, 31]
  tab.press("left")
  wait(200ms)
  expect caption(tab) == "Gust 1 blew layer 1 right. Par and the finale are in reach."
  expect drawn_heat(tab, 2) == [1, 2, 11, 21, 30, 31]
}

test "Replay waits for a gust, and one that cuts the lightning short returns to the game at rest" {
  tab = open_game("/?volcano=7")
  tab.press("v")
  expect tab.is_disabled("Replay") and not tab.is_visible("Done")
  blow(tab, "1L", patience: 0s)
  tab.press("v")
  expect caption(tab).starts_with("Gust 1, bolt 1 of 3:") and tab.is_visible("Done")
  tab.press("escape")
  expect figures(tab) == ["1 par 2", "±7", "3 goal 8"] and tab.count(css(".surging")) == 0
}

test "nothing that plays the game works in a replay" {
  set_time_limit(120s)
  tab = open_game("/?volcano=13")
  blow(tab, "2R 3L 1L 1L", patience: 3s)
  look = (caption(tab), figures(tab), description(tab), saved_data(tab), tab.address())
  tab.click("Replay")
  step = (caption(tab), figures(tab), description(tab))
  press_keys(tab, "z r h m v")
  swipe(tab, 1, 1.0, from: 2.0)
  tab.pointer_up()
  expect tab.count(css(".arrow:enabled")) == 0
  expect (caption(tab), figures(tab), description(tab)) == step
  press_keys(tab, "up left right down escape")
  expect (caption(tab), figures(tab), description(tab), saved_data(tab), tab.address()) == look
}

test "a replay drops a hint or a drag that was under way" {
  tab = open_game("/?volcano=2")
  blow(tab, "2L", patience: 0s)
  tab.click("Hint")
  swipe(tab, 1, 1.0, from: 2.0)
  press_keys(tab, "v escape")
  tab.pointer_up()
  expect figures(tab)[0] == "1 par 2" and tab.count(css(".hinted")) == 0
}

test "a reload, or a volcano from the list, closes a replay" {
  set_time_limit(120s)
  tab = open_game("/?volcano=2")
  blow(tab, "1R", patience: 0s)
  tab.press("v")
  tab.reload()
  expect tab.is_enabled("Replay") and figures(tab)[0] == "1 par 2"
  for (volcano, name) in [(2, "2. Etna"), (1, "1. Stromboli")] {
    tab.press("v")
    choose(tab, volcano)
    expect title(tab) == name and tab.is_visible("Replay")
  }
}

test "the last rest says what's still in reach" {
  set_time_limit(120s)
  tab = open_game("/?volcano=5")
  expect tab.is_disabled("Replay")
  for (gust, words) in [
    ("4R", "Gust 1 blew layer 4 right. Par and the finale are in reach."),
    ("2R", "Gust 1 blew layer 2 right. Par is in reach, but not with the finale."),
    ("3L", "Gust 1 blew layer 3 left. Par is out of reach."),
  ] {
    blow(tab, gust, patience: 0s)
    press_keys(tab, "v down")
    expect caption(tab) == words
    press_keys(tab, "escape z")
  }
}

test "a slow verdict holds up no step, and shows only on its own"
    with Stopwatch = SlowStopwatch { per_step: 24.0 } {
  set_time_limit(120s)
  tab = open_game("/?volcano=8")
  blow(tab, "1L", patience: 0s)
  (start, rest) = ("The start. Par and the finale are in reach.", "Gust 1 blew layer 1 left.")
  press_keys(tab, "v up")
  expect caption(tab) == start
  tab.press("down")
  expect caption(tab) == rest
  tab.press("up")
  always(() => caption(tab) == start, () => wait(3s))
  tab.press("down")
  expect caption(tab) == rest
  wait(3s)
  expect caption(tab) == "{rest} Par is out of reach."
}
