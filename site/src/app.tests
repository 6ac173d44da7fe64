import test_tabs { css, open_tab, wait }
import ./picture/layout { Layout }

test "the first plume's pockets are drawn where they hang" with test_tabs {
  tab = open_tab("/")
  tab.resize(1280, 800)
  wait(100ms)
  positive = Layout(1280, 800, 4).center_of(2)
  color = tab.color_at(css("canvas"), positive.x, positive.y - 20.0)
  expect color.r > 240 and color.b < 160
}
