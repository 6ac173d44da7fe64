import test_tabs { wait }
import ./helpers {
  blow, canvas, caption, choose, color_in, drawn_lightning, drawn_plume, figures, layout_of,
  move_to, move_to_cell, open_game, spot, swipe,
}

with test_tabs

test "a swipe or a held drag forecasts the bolt that letting go then fires" {
  tab = open_game()
  swipe(tab, 1, 1.0, from: 3.0)
  wait(each(200ms, 310ms))
  expect caption(tab) == "Let go to set off 1 bolt, and clear the plume!"
  expect drawn_lightning(tab).filter(cell => cell != 3 and cell != 25) == [4, 13, 23, 24]
  expect figures(tab)[0] == "0 par 1"
  tab.pointer_up()
  wait(4s)
  expect drawn_lightning(tab) == [3, 4, 13, 23, 24, 25]
}

test "a forecast starts from the plume as it is now, and promises no more than will happen" {
  set_time_limit(120s)
  tab = open_game("/?volcano=4")
  for (layer, cells, forecast) in [
    (1, 1.0, "Let go to set off 1 bolt."),
    (3, -1.0, "Let go to blow this layer. Nothing will flash yet."),
    (1, 1.0, "Let go to set off 1 bolt, and clear the plume!"),
  ] {
    swipe(tab, layer, cells, from: 3.0)
    wait(200ms)
    expect caption(tab) == forecast
    tab.pointer_up()
  }

  wait(1s)
  expect figures(tab) == ["3 par 2", "±0", "1 goal 1"]
}

test "a quick drag is one gust, however long it is" {
  tab = open_game()
  swipe(tab, 4, -6.0, from: 8.0)
  wait(200ms)
  tab.pointer_up()
  expect drawn_plume(tab)[3] == ".###..##."
  expect figures(tab)[0] == "1 par 1"
}

test "a drag that's brought back costs nothing" {
  tab = open_game()
  swipe(tab, 1, 1.0, from: 3.0)
  wait(200ms)
  move_to(tab, 1, 3.0)
  tab.pointer_up()
  expect figures(tab)[0] == "0 par 1"
}

test "a drag doesn't carry over to another volcano" {
  tab = open_game()
  choose(tab, 16)
  swipe(tab, 1, 1.0, from: 3.0)
  wait(200ms)
  tab.back()
  tab.pointer_up()
  expect figures(tab) == ["0 par 1", "±3", "0 goal 1"]
}

test "a swipe blows a layer, and a tap only measures" {
  tab = open_game()
  (x, y) = spot(tab, 1, 3.0)
  tab.finger_down(canvas, x, y)
  tab.finger_up()
  expect caption(tab) == "+3 and −3 supply 6, but the easiest path between them costs 7."
  swipe(tab, 1, 1.0, from: 3.0, finger: 1)
  tab.finger_up()
  expect figures(tab)[0] == "1 par 1"
}

test "pointing at a pocket measures its path, in red where the supply runs out" {
  tab = open_game("/?volcano=2")
  move_to_cell(tab, 22)
  wait(200ms)
  expect caption(tab) == "+2 and −2 supply 4, but the easiest path between them costs 5."
  expect color_in(tab, layout_of(tab), 12, Point { x: 0.11 }).g == 239
  expect color_in(tab, layout_of(tab), 22, Point { x: 0.11, y: 0.45 }).g == 122
  move_to_cell(tab, 23)
  expect caption(tab).starts_with("A cell of thin ash")
}

test "a pocket is measured from where it has been blown to" {
  tab = open_game("/?volcano=2")
  blow(tab, "3R", patience: 1s)
  move_to_cell(tab, 23)
  expect caption(tab) == "+2 and −2 supply 4, but the easiest path between them costs 6."
}

test "the player is told once the last pockets are stranded" {
  tab = open_game("/?volcano=4")
  blow(tab, "1R 3L", patience: 1s)
  expect caption(tab).starts_with("A channel stays put")
  blow(tab, "3L", patience: 1s)
  expect caption(tab).starts_with("The channels have gone cold")
}

test "a second finger doesn't disturb a drag" {
  tab = open_game()
  swipe(tab, 1, 1.0, from: 3.0, finger: 1)
  (x, y) = spot(tab, 4, 4.0)
  tab.finger_down(canvas, x, y, finger: 2)
  tab.finger_up(finger: 2)
  expect figures(tab)[0] == "0 par 1"
  tab.finger_up()
  wait(1s)
  expect figures(tab) == ["1 par 1", "±0", "1 goal 1"]
}

test "a drag that's interrupted is dropped, and the next finger can drag" {
  tab = open_game()
  swipe(tab, 1, 1.0, from: 3.0, finger: 1)
  tab.cancel_touch()
  expect figures(tab)[0] == "0 par 1" and caption(tab).starts_with("Drag a layer")
  swipe(tab, 1, 1.0, from: 3.0, finger: 2)
  tab.finger_up(finger: 2)
  expect figures(tab)[0] == "1 par 1"
}
