import test_tabs { wait }
import ./helpers { blow, choose, drawn_plume, figures, open_game }

with test_tabs

const stromboli: List<Text> = ["#.+.##..#", ".#...##..", ".###...-.", "..###..##"]

test "a gust moves one layer of the picture, and wraps it round" {
  tab = open_game()
  expect drawn_plume(tab) == stromboli
  tab.click("Blow layer 4 right")
  wait(1s)
  expect drawn_plume(tab) == ["#.+.##..#", ".#...##..", ".###...-.", "#..###..#"]
  expect figures(tab) == ["1 par 1", "±3", "0 goal 1"]
}

test "Undo in the middle of a flash brings the charge back" {
  tab = open_game()
  expect tab.is_disabled("Undo") and tab.is_disabled("Restart")
  tab.click("Blow layer 1 right")
  wait(700ms)
  expect figures(tab) == ["1 par 1", "±0", "1 goal 1"]
  tab.click("Undo")
  wait(1s)
  expect figures(tab) == ["0 par 1", "±3", "0 goal 1"]
  expect drawn_plume(tab) == stromboli
}

test "quick gusts all count, and a restart can be undone" {
  tab = open_game()
  for _ in 0..3 { tab.click("Blow layer 2 left") }
  tab.click("Restart")
  expect drawn_plume(tab) == stromboli
  tab.click("Undo")
  expect figures(tab) == ["3 par 1", "±3", "0 goal 1"]
  expect drawn_plume(tab)[1] == "..##...#."
}

test "Undo goes back through gusts and restarts, in the order that they came" {
  tab = open_game()
  for label in ["Blow layer 2 left", "Blow layer 2 left", "Restart", "Blow layer 4 left"] {
    tab.click(label)
  }

  for gusts in [0, 2, 1, 0] {
    tab.click("Undo")
    expect figures(tab)[0] == "{gusts} par 1"
  }

  expect tab.is_disabled("Undo")
}

test "muting is remembered" {
  tab = open_game()
  tab.click("Blow layer 4 left")
  tab.click("Mute")
  tab.reload()
  tab.click("Unmute")
  expect tab.is_visible("Mute")
}

test "the page survives being clicked at random" {
  set_time_limit(120s)
  open_game("/?volcano=3").run_random_steps(40)
}

test "a Restart can be undone after choosing the same volcano, but not after leaving it" {
  set_time_limit(120s)
  tab = open_game("/?volcano=7")
  blow(tab, "1L 4R", patience: 0s)
  tab.click("Restart")
  choose(tab, 7)
  tab.click("Undo")
  expect figures(tab)[..2] == ["2 par 2", "±7"]
  tab.click("Restart")
  choose(tab, 8)
  expect tab.is_disabled("Undo")
  tab.back()
  expect figures(tab)[..2] == ["0 par 2", "±11"] and tab.is_disabled("Undo")
}
