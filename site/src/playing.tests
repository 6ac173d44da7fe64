// Gusts, Undo, Restart and Play from here.
import test_tabs { BrowserTab, css, wait }
import ./helpers {
  blow, caption, choose, description, drawn_plume, figures, open_game, press_keys, saved_data,
}

with test_tabs

const stromboli: List<Text> = ["#.+.##..#", ".#...##..", ".###...-.", "..###..##"]

test "a gust moves one layer of the picture, and wraps it round" {
  tab = open_game()
  expect drawn_plume(tab) == stromboli
  tab.click("Blow layer 4 right")
  wait(1s)
  expect drawn_plume(tab) == ["#.+.##..#", ".#...##..", ".###...-.", "#..###..#"]
  expect figures(tab) == ["1 par 1", "±3", "0 goal 1"]
}

test "Undo in the middle of a flash brings the charge back" {
  tab = open_game()
  expect tab.is_disabled("Undo") and tab.is_disabled("Restart")
  tab.click("Blow layer 1 right")
  wait(700ms)
  expect figures(tab) == ["1 par 1", "±0", "1 goal 1"]
  tab.click("Undo")
  wait(1s)
  expect figures(tab) == ["0 par 1", "±3", "0 goal 1"]
  expect drawn_plume(tab) == stromboli
}

test "quick gusts all count, and a restart can be undone" {
  tab = open_game()
  for _ in 0..3 { tab.click("Blow layer 2 left") }
  tab.click("Restart")
  expect drawn_plume(tab) == stromboli
  tab.click("Undo")
  expect figures(tab) == ["3 par 1", "±3", "0 goal 1"]
  expect drawn_plume(tab)[1] == "..##...#."
}

test "Undo goes back through gusts and restarts, in the order that they came" {
  tab = open_game()
  for label in ["Blow layer 2 left", "Blow layer 2 left", "Restart", "Blow layer 4 left"] {
    tab.click(label)
  }

  for gusts in [0, 2, 1, 0] {
    tab.click("Undo")
    expect figures(tab)[0] == "{gusts} par 1"
  }

  expect tab.is_disabled("Undo")
}

test "a Restart can be undone after choosing the same volcano, but not after leaving it" {
  set_time_limit(120s)
  tab = open_game("/?volcano=7")
  blow(tab, "1L 4R", patience: 0s)
  tab.click("Restart")
  choose(tab, 7)
  tab.click("Undo")
  expect figures(tab)[..2] == ["2 par 2", "±7"]
  tab.click("Restart")
  choose(tab, 8)
  expect tab.is_disabled("Undo")
  tab.back()
  expect figures(tab)[..2] == ["0 par 2", "±11"] and tab.is_disabled("Undo")
}

test "restarting a game that hasn't begun leaves nothing to undo" {
  tab = open_game()
  tab.press("r")
  expect tab.is_disabled("Undo")
}

test "Play from here keeps the gusts up to a rest, and one Undo brings back the whole game" {
  set_time_limit(120s)
  tab = open_game("/?volcano=13")
  blow(tab, "2R 3L 1L 1L", patience: 0s)
  press_keys(tab, "v down up up")
  expect caption(tab) == "Gust 2 blew layer 3 left. Par and the finale are in reach."
  tab.click("Play from here")
  expect figures(tab)[..2] == ["2 par 4", "±8"] and tab.is_visible("Replay")
  for gusts in [4, 3] {
    tab.click("Undo")
    expect figures(tab)[0] == "{gusts} par 4"
  }

  press_keys(tab, "v up")
  tab.click("Play from here")
  tab.reload()
  expect figures(tab)[..2] == ["2 par 4", "±8"]
  blow(tab, "4L 4L", patience: 4s)
  expect tab.texts(css(".result h2")) == ["Cleared in 4 gusts, ending with 8 bolts"]
  expect tab.count(css(".result .earned")) == 3
}

test "Play from here is only for a rest before the last, and Undo brings back even a win" {
  set_time_limit(120s)
  tab = open_game("/?volcano=2")
  blow(tab, "2L 2L", patience: 0s)
  for (key, is_offered) in [("v", false), ("right", false), ("up", true), ("up", true)] {
    tab.press(key)
    expect tab.is_enabled("Play from here") == is_offered
  }

  tab.click("Play from here")
  expect figures(tab)[0] == "0 par 2"
  tab.click("Undo")
  expect tab.texts(css(".result h2")) == ["Cleared in 2 gusts, ending with 1 bolt"]
}

// An Undo is a change like any other, so it has a later date.
fn saved_but_for_dates(tab: BrowserTab) -> List<(Text, Text?)> {
  saved_data(tab).filter(((key, _)) => not key.starts_with("changed/"))
}

test "Undo goes back through gusts, restarts and cuts, in the order that they came" {
  set_time_limit(120s)
  tab = open_game("/?volcano=2")
  var earlier = List<(Text, List<(Text, Text?)>)>()
  for change in "1R 3L 1R cut 3L cut cut 2R restart 1L 1L cut".words() {
    earlier.push((description(tab), saved_but_for_dates(tab)))
    match change {
      "restart" => tab.press("r")
      "cut" => {
        press_keys(tab, "v up")
        tab.click("Play from here")
      }
      else => blow(tab, change, patience: 0s)
    }
  }

  for look in earlier.reversed() {
    tab.press("z")
    expect (description(tab), saved_but_for_dates(tab)) == look
  }

  expect tab.is_disabled("Undo")
}
