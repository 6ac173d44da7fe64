import test_tabs { css, wait }
import ./helpers { blow, drawn_heat, drawn_lightning, figures, open_game }

with test_tabs

test "a channel is drawn where the bolt went, and counts down two gusts" {
  tab = open_game("/?volcano=4")
  channel: List<Int> = [1, 2, 11, 21, 30, 31]
  blow(tab, "1R")
  expect drawn_heat(tab, 2) == channel
  blow(tab, "3L", patience: 1s)
  expect drawn_heat(tab, 1) == channel
  blow(tab, "3L", patience: 1s)
  expect drawn_heat(tab, 1) == []
}

test "a chain is counted a bolt at a time, and the result waits for the last" {
  tab = open_game("/?volcano=3")
  blow(tab, "1R 1R", patience: 0s)
  var seen = Set<Text>()
  while tab.count(css(".result")) == 0 {
    seen.add(figures(tab)[1..].join(", "))
    wait(200ms)
  }

  expect seen == Set.of(
    ["±6, 0 goal 3", "±4, 1 goal 3", "±2, 2 goal 3", "±0, 3 goal 3"].map(line => Text(line))
  )
}

test "the final chain stays in the sky, even with reduced motion" {
  tab = open_game("/?volcano=3")
  tab.set_reduced_motion(true)
  blow(tab, "1R 1R", patience: 5s)
  expect drawn_lightning(tab) == [2, 3, 4, 13, 22, 23, 25, 26, 29, 30, 32, 33, 38, 43]
}

test "the canvas tells a screen reader what it shows" {
  tab = open_game("/?volcano=4")
  tab.click("Blow layer 1 right")
  label = tab.attribute(css("canvas"), "aria-label") else ""
  expect label.starts_with("Layer 1: thin, hot thin, hot thin, thin, thin, thin, thin, thick, +1.")
}
