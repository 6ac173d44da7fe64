// How a gust and its lightning are played out, and what cuts them short.
import test_tabs { css, wait }
import ./helpers {
  blow, caption, choose, color_in, drawn_plume, figures, hold, layout_of, open_game, press_keys,
  title,
}
import ./picture/geometry { Point }

with test_tabs

test "a chain is counted a bolt at a time, and the result waits for the last" {
  tab = open_game("/?volcano=3")
  blow(tab, "1R 1R", patience: 0s)
  var seen = Set<Text>()
  while tab.count(css(".result")) == 0 {
    seen.add(figures(tab)[1..].join(", "))
    wait(200ms)
  }

  expect seen == Set.of(
    ["±6, 0 goal 3", "±4, 1 goal 3", "±2, 2 goal 3", "±0, 3 goal 3"].map(line => Text(line))
  )
}

test "each gust's bolts are shown in turn, and the result waits for the last" {
  tab = open_game("/?volcano=6")
  hold(tab, 2, -2.0)
  expect caption(tab) == "2 gusts. Let go to set off 4 bolts, and clear the plume!"
  tab.set_frame_rate(20)
  tab.pointer_up()
  var seen = List<Text>()
  while tab.count(css(".result")) == 0 {
    expect figures(tab)[0] == "2 par 2"
    now = figures(tab)[1..].join(", ").replace(" goal 5", "")
    if seen.last() != now { seen.push(now) }
    wait(100ms)
  }

  expect seen == ["±10, 0", "±8, 1", "±8, 0", "±6, 1", "±3, 2", "±0, 3"]
  expect tab.is_visible("Cleared in 2 gusts, ending with 3 bolts")
}

test "a layer that was held past the clearing gust stays where it was drawn as it's let go" {
  set_time_limit(120s)
  tab = open_game()
  hold(tab, 1, 3.0)
  expect caption(tab).starts_with("1 gust.") and drawn_plume(tab)[0] == "##.+.##.."
  tab.set_frame_rate(60)
  tab.pointer_up()
  for _ in 0..4 {
    wait(20ms)
    expect color_in(tab, layout_of(tab), 3, Point { y: -0.2 }).r > 240
  }
}

test "a gust, Undo or Restart cuts short all of a long drag's lightning" {
  set_time_limit(120s)
  (key, gusts) = each(("right", "1L 1L 1L 1L 2R"), ("z", "1L 1L 1L"), ("r", ""))
  tab = open_game("/?volcano=7")
  press_keys(tab, "down down")
  hold(tab, 1, -4.0)
  before = figures(tab)[1]
  tab.pointer_up()

  // The first of the four gusts has three bolts, and none has been seen yet.
  expect figures(tab)[..2] == ["4 par 2", before]
  tab.press(key)
  wait(1s)
  left = (figures(tab), drawn_plume(tab))
  tab.press("r")
  blow(tab, gusts, patience: 1s)
  expect left == (figures(tab), drawn_plume(tab))
}

test "a replay that cuts a long drag's lightning short has all its gusts, and so does Undo" {
  set_time_limit(120s)
  tab = open_game("/?volcano=7")
  hold(tab, 1, -4.0)
  tab.pointer_up()
  tab.click("Replay")
  expect caption(tab).starts_with("Gust 4 blew layer 1 left.")
  for _ in 0..3 { tab.click("Previous rest") }
  tab.click("Play from here")
  expect figures(tab) == ["1 par 2", "±7", "3 goal 8"]
  tab.click("Undo")
  expect figures(tab) == ["4 par 2", "±5", "0 goal 8"] and tab.count(css(".surging")) == 0
}

test "choosing another volcano during a chain starts it cleanly" {
  tab = open_game("/?volcano=3")
  blow(tab, "1R 1R", patience: 400ms)
  choose(tab, 16)
  wait(2s)
  expect title(tab) == "16. Hunga Tonga"
  expect figures(tab)[..2] == ["0 par 3", "±16"]
  expect tab.count(css(".result")) == 0
}
