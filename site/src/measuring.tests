// Measuring how far a pocket falls short, by mouse, finger or keys.
import test_tabs { wait }
import ./helpers {
  blow, canvas, caption, color_in, figures, layout_of, move_to_cell, open_game, spot, swipe,
}
import ./picture/geometry { Point }
import ./rules/campaign { levels }
import ./rules/chart { read_gusts }
import ./rules/game { play }

with test_tabs

test "pointing at a pocket measures its path, in red where the supply runs out" {
  tab = open_game("/?volcano=2")
  move_to_cell(tab, 22)
  wait(200ms)
  expect caption(tab) == "+2 and −2 supply 4, but the easiest path between them costs 5."
  expect color_in(tab, layout_of(tab), 12, Point { x: 0.11 }).g == 239
  expect color_in(tab, layout_of(tab), 22, Point { x: 0.11, y: 0.45 }).g == 122
  move_to_cell(tab, 23)
  expect caption(tab).starts_with("A cell of thin ash")
}

test "a pocket is measured from where it has been blown to" {
  tab = open_game("/?volcano=2")
  blow(tab, "3R", patience: 1s)
  move_to_cell(tab, 23)
  expect caption(tab) == "+2 and −2 supply 4, but the easiest path between them costs 6."
}

test "a swipe blows a layer, and a tap only measures" {
  tab = open_game()
  (x, y) = spot(tab, 1, 3.0)
  tab.finger_down(canvas, x, y)
  tab.finger_up()
  expect caption(tab) == "+3 and −3 supply 6, but the easiest path between them costs 7."
  swipe(tab, 1, 1.0, from: 3.0, finger: 1)
  tab.finger_up()
  expect figures(tab)[0] == "1 par 1"
}

test "a pocket can be measured by keys alone" {
  tab = open_game("/?volcano=2")
  tab.press("m")
  expect caption(tab) == "+2 and −2 supply 4, but the easiest path between them costs 5."
  tab.press("escape")
  expect caption(tab).starts_with("A cell of thin ash")
}

test "the keys measure just what the pointer does, pocket by pocket, and then go round again" {
  set_time_limit(120s)
  (volcano, gusts) = each((4, "1R"), (5, ""), (5, "1L 1L 1L 1L"), (8, "1R"))
  tab = open_game("/?volcano={volcano}")
  blow(tab, gusts)
  plume = play(levels[volcano - 1].puzzle().plume, read_gusts(gusts)).plume
  var pointed = List<Text>()
  for cell, charge in plume.charges {
    if charge == 0 { continue }
    move_to_cell(tab, cell)
    pointed.push(caption(tab))
  }

  expect pointed.size >= 2 and pointed.all(words => words.contains("the easiest path"))
  tab.press("escape")
  for words in pointed + [pointed[0]] {
    tab.press("m")
    expect caption(tab) == words
  }
}
