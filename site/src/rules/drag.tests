import ./campaign { levels }
import ./chart { read_gusts }
import ./plume { Wind }

fn haul(gust: Str, cells: Size) -> Haul { Haul { gust: read_gusts(gust)[0], cells } }

test "a held drag is rounded to whole cells, from a half up, and is four at most" {
  (wind, gust) = each((Wind.left, "3L"), (Wind.right, "3R"))
  for (distance, cells) in [
    (0.47, 1), (1.0, 1), (1.49, 1), (1.5, 2), (2.49, 2), (2.5, 3), (3.5, 4), (4.5, 4), (900.0, 4),
  ] {
    drag = Drag { layer: 2, offset: F64(wind.step) * distance, is_swipe: false }
    expect drag.haul() == haul(gust, cells)
  }
}

test "a swipe is one gust, however long it is" {
  distance = each(0.47, 1.0, 1.5, 4.0, 900.0)
  expect Drag { layer: 0, offset: distance }.haul() == haul("1R", 1)
  expect Drag { layer: 0, offset: -distance }.haul() == haul("1L", 1)
}

test "a short drag springs back, whether or not it's held" {
  expect Drag { layer: 0, offset: each(-0.46, 0.0, 0.46), is_swipe: each(false, true) }.haul()
    is none
}

test "a layer leads the pointer for one cell, and then follows it only if it's held" {
  offsets = [0.5, 0.75, 1.0, 1.25, -2.5, 6.0, -6.0]
  expect offsets.map(offset => Drag { layer: 0, offset, is_swipe: false }.slide())
    == [0.75, 1.0, 1.0, 1.25, -2.5, 4.0, -4.0]
  expect offsets.map(offset => Drag { layer: 0, offset }.slide())
    == [0.75, 1.0, 1.0, 1.0, -1.0, 1.0, -1.0]
}

test "a haul stops at the gust that clears the plume, and pays for no more" {
  etna = levels[1].puzzle().plume
  var game = Game(etna)
  expect haul("2L", 4).blow_in(edit game) == 2
  expect game == play(etna, read_gusts("2L 2L")) and game.plume.is_clear()
  expect haul("1R", 4).blow_in(edit game) == 0
}

test "a haul is its gusts in a row, and its forecast has just their turns" {
  level = each(levels).puzzle()
  opening = level.solution.gusts[0]
  for gust in read_gusts("1L 2R 3L 3R") {
    var game = play(level.plume, [opening])
    long = Haul { gust, cells: 4 }
    forecast = long.forecast(game)
    expect long.blow_in(edit game) == forecast.turns.size
    expect game == play(level.plume, [opening, gust, gust, gust, gust])
    expect game.turns[1..] == forecast.turns
  }
}
