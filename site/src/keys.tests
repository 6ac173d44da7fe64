import test_tabs { css, wait }
import ./helpers { choose, figures, open_game, press_keys, swipe, title }

with test_tabs

test "two volcanoes can be cleared by keys alone" {
  tab = open_game()
  press_keys(tab, "down up right")
  wait(2s)
  tab.press("enter")
  expect title(tab) == "2. Etna"
  press_keys(tab, "down right z left left")
  wait(2s)
  expect tab.texts(css(".result h2")) == ["Cleared in 2 gusts, ending with 1 bolt"]
  tab.press("left")
  expect figures(tab)[0] == "2 par 2"
  tab.press("r")
  expect figures(tab)[0] == "0 par 2"
}

test "the first arrow key only marks a layer, and keys do nothing behind the rules" {
  tab = open_game()
  tab.press("left")
  expect tab.count(css(".chosen")) == 2
  tab.click("Rules")
  press_keys(tab, "left escape")
  expect figures(tab)[0] == "0 par 1"
  tab.press("left")
  expect figures(tab)[0] == "1 par 1"
}

test "Escape or Undo ends a drag without a gust" {
  tab = open_game()
  tab.click("Blow layer 4 left")
  for (key, gusts) in [("escape", "1 par 1"), ("z", "0 par 1")] {
    swipe(tab, 1, 1.2, from: 3.0)
    tab.press(key)
    tab.pointer_up()
    expect figures(tab)[0] == gusts
  }
}

test "a key that's held down blows once" {
  tab = open_game()
  press_keys(tab, "down down")
  tab.key_down("left")
  for _ in 0..2 { tab.key_repeat("left") }
  tab.key_up("left")
  expect figures(tab)[0] == "1 par 1"
}

test "the chosen layer stops at the lowest, and moves up to fit a lower plume" {
  set_time_limit(120s)
  tab = open_game("/?volcano=16")
  press_keys(tab, "down ".repeat(9))
  expect tab.count(css(`.chosen[aria-label^="Blow layer 6"]`)) == 2
  choose(tab, 2)
  press_keys(tab, "left up left")
  expect tab.stored(:local, "game/Etna")
    == `{"gusts":[{"layer":2,"wind":"left"},{"layer":1,"wind":"left"}]}`
}
