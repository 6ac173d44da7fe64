import test_tabs { css }
import ./helpers { open_game }

test "the rules draw thick ash as a cloud, and explain long drags, the order of bolts and Replay"
    with test_tabs {
  tab = open_game()
  tab.click("Rules")
  for cloud in [css(".legend canvas"), css("figure canvas")] {
    (middle, corner) = (tab.color_at(cloud, 35.0, 35.0), tab.color_at(cloud, 2.0, 2.0))
    expect middle.a > 240 and middle.g > 50 and corner.a == 0
  }

  expect tab.has_text(css("dialog"), "it can go up to four cells, at a gust each")
  expect tab.has_text(css("dialog"), "the cheapest bolt fires first")
  expect tab.has_text(css("dialog"), "Replay, or V, steps through your game")
  tab.click(css("summary"))
  expect tab.is_visible("Previous rest")
}
