import test_tabs { BrowserTab }
import ./helpers { blow, description, drawn_heat, drawn_lightning, open_game }

with test_tabs

test "a channel is drawn where the bolt went, and counts down two gusts" {
  tab = open_game("/?volcano=4")
  channel: List<Int> = [1, 2, 11, 21, 30, 31]
  blow(tab, "1R")
  expect drawn_heat(tab, 2) == channel
  blow(tab, "3L", patience: 1s)
  expect drawn_heat(tab, 1) == channel
  blow(tab, "3L", patience: 1s)
  expect drawn_heat(tab, 1) == []
}

test "the final chain stays in the sky, even with reduced motion" {
  tab = open_game("/?volcano=3")
  tab.set_reduced_motion(true)
  blow(tab, "1R 1R", patience: 5s)
  expect drawn_lightning(tab) == [2, 3, 4, 13, 22, 23, 25, 26, 29, 30, 32, 33, 38, 43]
}

test "the canvas tells a screen reader what it shows, and how long each cell stays hot" {
  tab = open_game("/?volcano=4")
  blow(tab, "1R", patience: 0s)
  expect description(tab).starts_with(
    "Layer 1: thin, thin (hot for 2 gusts), thin (hot for 2 gusts), thin, thin, thin, thin, thick, +1."
  )
  blow(tab, "3L", patience: 0s)
  cooling = "Layer 3: thick, thick, thin, thick (hot for 1 gust), thick, thick, thin, thin, thin."
  expect description(tab).contains(cooling)
  tab.reload()
  expect description(tab).contains(cooling)
  blow(tab, "3L", patience: 0s)
  expect not description(tab).contains("hot")
}

// The cells that a screen reader is told end in these words.
fn cells_described(tab: BrowserTab, ending: Str) -> List<Int> {
  cells = description(tab).replace(".", ",").split(',').list()
  List.filled_by(cells.size, cell => Int(cell)).filter(cell => cells[cell].ends_with(ending))
}

test "a hot cell is described with as many gusts as it has dots, even if it's a pocket" {
  set_time_limit(120s)
  tab = open_game("/?volcano=7")
  for (gust, pocket) in [("1L", "+2 (hot for 2 gusts)"), ("4R", "−2 (hot for 1 gust)")] {
    blow(tab, gust, patience: 3s)
    expect cells_described(tab, " (hot for 2 gusts)") == drawn_heat(tab, 2)
    expect cells_described(tab, " (hot for 1 gust)") == drawn_heat(tab, 1)
    expect description(tab).contains(pocket)
  }
}
