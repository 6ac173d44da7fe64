import test_tabs { css }
import ./helpers { drawn_plume, figures, open_game, title }

with test_tabs

test "a wild plume is the same after a reload, and can be cleared at par" {
  set_time_limit(120s)
  tab = open_game()
  tab.click("Volcanoes")
  tab.click("Wild plume")
  expect title(tab).starts_with("Wild plume ")
  first_sight = drawn_plume(tab)
  tab.reload()
  expect drawn_plume(tab) == first_sight
  for _ in 0..3 {
    tab.click("Hint")
    tab.click(css(".hinted"))
  }

  expect figures(tab)[0] == "3 par 3" and tab.is_disabled("Hint")
  expect tab.stored(:local, "progress") is none
}
