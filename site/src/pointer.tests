// Which gusts a swipe or a held drag blows, and what cancels one.
import test_tabs { BrowserTab, css, wait }
import ./helpers {
  blow, canvas, caption, choose, description, drawn_plume, figures, hold, move_to, open_game,
  press_keys, saved_data, spot, swipe,
}

with test_tabs

const etna = "/?volcano=2"
const no_flash = "Let go to blow this layer. Nothing will flash yet."

// The place of Etna's +2, as a screen reader is told it.
fn place_of_pocket(tab: BrowserTab) -> Int {
  description(tab).cut_text("+2").0.split(',').list().size
}

fn expect_full_win(tab: BrowserTab, words: Str) {
  wait(4s)
  expect tab.texts(css(".result h2")) == [words] and tab.count(css(".result .earned")) == 3
}

test "a quick drag is one gust, however long it is" {
  tab = open_game()
  swipe(tab, 4, -6.0, from: 8.0)
  wait(200ms)
  tab.pointer_up()
  expect drawn_plume(tab)[3] == ".###..##."
  expect figures(tab)[0] == "1 par 1"
}

test "a drag that's brought back costs nothing" {
  tab = open_game()
  swipe(tab, 1, 1.0, from: 3.0)
  wait(200ms)
  move_to(tab, 1, 3.0)
  tab.pointer_up()
  expect figures(tab)[0] == "0 par 1"
}

test "a drag doesn't carry over to another volcano" {
  tab = open_game()
  choose(tab, 16)
  swipe(tab, 1, 1.0, from: 3.0)
  wait(200ms)
  tab.back()
  tab.pointer_up()
  expect figures(tab) == ["0 par 1", "±3", "0 goal 1"]
}

test "a second finger doesn't disturb a drag" {
  tab = open_game()
  swipe(tab, 1, 1.0, from: 3.0, finger: 1)
  (x, y) = spot(tab, 4, 4.0)
  tab.finger_down(canvas, x, y, finger: 2)
  tab.finger_up(finger: 2)
  expect figures(tab)[0] == "0 par 1"
  tab.finger_up()
  wait(1s)
  expect figures(tab) == ["1 par 1", "±0", "1 goal 1"]
}

test "a drag that's interrupted is dropped, and the next finger can drag" {
  tab = open_game()
  swipe(tab, 1, 1.0, from: 3.0, finger: 1)
  tab.cancel_touch()
  expect figures(tab)[0] == "0 par 1" and caption(tab).starts_with("Drag a layer")
  swipe(tab, 1, 1.0, from: 3.0, finger: 2)
  tab.finger_up(finger: 2)
  expect figures(tab)[0] == "1 par 1"
}

test "one drag blows Etna's gap two cells, and costs nothing until it's let go" {
  tab = open_game(etna)
  hold(tab, 2, -2.0)
  expect caption(tab) == "2 gusts. Let go to set off 1 bolt, and clear the plume!"
  expect figures(tab)[0] == "0 par 2" and saved_data(tab).is_empty()
  tab.pointer_up()
  expect_full_win(tab, "Cleared in 2 gusts, ending with 1 bolt")
}

test "a long drag costs a gust for each cell, which are all kept, and Undo takes back one" {
  tab = open_game(etna)
  hold(tab, 1, 3.0)
  expect caption(tab) == "3 gusts. {no_flash}"
  tab.pointer_up()
  expect figures(tab)[0] == "3 par 2" and place_of_pocket(tab) == 7
  tab.click("Undo")
  expect figures(tab)[0] == "2 par 2" and place_of_pocket(tab) == 6
  hold(tab, 1, 2.0)
  tab.pointer_up()
  tab.reload()
  expect figures(tab)[0] == "4 par 2" and place_of_pocket(tab) == 8
}

test "a drag goes four cells at most, and is drawn wrapping round" {
  tab = open_game(etna)
  hold(tab, 1, -6.0, from: 8.0)
  expect caption(tab).starts_with("4 gusts.") and drawn_plume(tab)[0] == "........+"
  tab.pointer_up()
  expect figures(tab)[0] == "4 par 2" and place_of_pocket(tab) == 9
  hold(tab, 1, 3.0)
  expect drawn_plume(tab) == ["..+......", "######.##", "....-...."]
}

test "a drag can be lengthened, turned round and brought back, or canceled" {
  tab = open_game(etna)
  hold(tab, 1, 1.4)
  expect caption(tab) == no_flash
  move_to(tab, 1, 6.6)
  expect caption(tab).starts_with("2 gusts.")
  move_to(tab, 1, 2.0)
  expect caption(tab).starts_with("3 gusts.") and drawn_plume(tab)[0] == "+........"
  move_to(tab, 1, 5.0)
  tab.pointer_up()
  expect figures(tab)[0] == "0 par 2"
  hold(tab, 1, 3.0)
  tab.press("escape")
  tab.pointer_up()
  expect figures(tab)[0] == "0 par 2" and place_of_pocket(tab) == 4
}

test "Undo, a replay or an interrupted touch cancels all of a long drag" {
  tab = open_game(etna)
  blow(tab, "1R 1R", patience: 0s)
  for keys in ["z", "v escape"] {
    hold(tab, 1, 3.0)
    press_keys(tab, keys)
    tab.pointer_up()
    expect figures(tab)[0] == "1 par 2"
  }

  hold(tab, 1, 3.0, from: 3.0, finger: 1)
  expect caption(tab).starts_with("3 gusts.")
  tab.cancel_touch()
  expect figures(tab)[0] == "1 par 2" and place_of_pocket(tab) == 5
}

test "a quick swipe with a finger is one gust" {
  tab = open_game(etna)
  swipe(tab, 1, 3.0, from: 3.0, finger: 1)
  wait(100ms)
  tab.finger_up()
  expect figures(tab)[0] == "1 par 2" and place_of_pocket(tab) == 5
}

test "each drag is a swipe for its own first 0.3 seconds, even if the pointer is still" {
  tab = open_game(etna)
  move_to(tab, 1, 1.0)
  tab.pointer_down()
  wait(200ms)
  tab.pointer_up()
  swipe(tab, 1, 3.0, from: 1.0)
  wait(290ms)
  expect caption(tab) == no_flash
  wait(20ms)
  expect caption(tab) == "3 gusts. {no_flash}"
}

test "a finger clears Pinatubo with one drag" {
  tab = open_game("/?volcano=13")
  hold(tab, 3, 4.0, from: 3.0, finger: 1)
  expect caption(tab) == "4 gusts. Let go to set off 8 bolts, and clear the plume!"
  tab.finger_up()
  expect_full_win(tab, "Cleared in 4 gusts, ending with 8 bolts")
}

test "a drag that goes past the gust that clears the plume is priced only as far as that" {
  (address, layer, cells, gusts) = each((etna, 2, -4.0, "2 gusts"), ("/", 1, 3.0, "1 gust"))
  tab = open_game(address)
  hold(tab, layer, cells)
  expect caption(tab) == "{gusts}. Let go to set off 1 bolt, and clear the plume!"
  tab.pointer_up()
  expect_full_win(tab, "Cleared in {gusts}, ending with 1 bolt")
}
