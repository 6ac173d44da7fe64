// What a drag shows before it's let go: its price, its bolts' lines, and where its layer is drawn.
import test_tabs { BrowserTab, wait }
import ./helpers {
  caption, color_in, drawn_heat, drawn_lightning, drawn_plume, figures, hold, layout_of, move_to,
  open_game, swipe,
}
import ./picture/geometry { Point }
import ./rules/campaign { levels }
import ./rules/game { Game, play }
import ./rules/plume { Gust, Plume, Wind }

with test_tabs

test "a swipe or a held drag forecasts the bolt that letting go then fires" {
  tab = open_game()
  swipe(tab, 1, 1.0, from: 3.0)
  wait(each(200ms, 310ms))
  expect caption(tab) == "Let go to set off 1 bolt, and clear the plume!"
  expect drawn_lightning(tab).filter(cell => cell != 3 and cell != 25) == [4, 13, 23, 24]
  expect figures(tab)[0] == "0 par 1"
  tab.pointer_up()
  wait(4s)
  expect drawn_lightning(tab) == [3, 4, 13, 23, 24, 25]
}

test "a forecast starts from the plume as it is now, and promises no more than will happen" {
  set_time_limit(120s)
  tab = open_game("/?volcano=4")
  for (layer, cells, forecast) in [
    (1, 1.0, "Let go to set off 1 bolt."),
    (3, -1.0, "Let go to blow this layer. Nothing will flash yet."),
    (1, 1.0, "Let go to set off 1 bolt, and clear the plume!"),
  ] {
    swipe(tab, layer, cells, from: 3.0)
    wait(200ms)
    expect caption(tab) == forecast
    tab.pointer_up()
  }

  wait(1s)
  expect figures(tab) == ["3 par 2", "±0", "1 goal 1"]
}

test "the forecast draws and counts the bolts of every gust, and not just the last" {
  set_time_limit(120s)
  tab = open_game("/?volcano=9")
  hold(tab, 1, -2.0)
  expect caption(tab) == "2 gusts. Let go to set off 3 bolts."

  // Pockets are drawn over the forecast, so only the ash can be compared.
  symbols = drawn_plume(tab).join("")
  forecast = drawn_lightning(tab).filter(cell => symbols[cell] is '.' | '#')
  expect [(6, 14), (14, 23), (23, 32)].all(((a, b)) => strength_between(tab, a, b) == :faint)
  tab.pointer_up()
  wait(4s)
  (earlier, last) = (drawn_heat(tab, 1), drawn_heat(tab, 2))
  expect earlier == [14, 23, 32]
  expect forecast == last.filter(cell => symbols[cell] is '.' | '#') and not forecast.is_empty()
}

test "a held layer is drawn no farther than the gust that clears the plume, and follows again" {
  set_time_limit(120s)
  tab = open_game("/?volcano=2")
  hold(tab, 2, -4.0)
  expect caption(tab) == "2 gusts. Let go to set off 1 bolt, and clear the plume!"
  expect drawn_plume(tab)[1] == "####.####" and drawn_lightning(tab).has(9 + 4)
  move_to(tab, 2, 4.0)
  expect drawn_plume(tab)[1] == "#####.###"
}

type Strength = absent | faint | full

// How strongly a forecast's line is drawn between two neighbors, judged against the ash beside it.
fn strength_between(tab: BrowserTab, from: Int, to: Int) -> Strength {
  layout = layout_of(tab)
  along = (layout.center_of(to) - layout.center_of(from)) * (1.0 / layout.pitch)
  aside = Point { x: along.y, y: -along.x } * 0.08
  on_line = color_in(tab, layout, from, along * 0.5)
  if on_line.r > 215 and on_line.g > 215 and on_line.b > 230 { return :full }
  beside = [1.0, -1.0].sum(side => color_in(tab, layout, from, along * 0.5 + aside * side).b) / 2
  if on_line.b > beside + 25 { :faint } else { :absent }
}

test "only the last gust's lines are at full strength, even if it has none" {
  set_time_limit(120s)
  tab = open_game("/?volcano=7")
  hold(tab, 1, -1.0)

  // The second gust's one bolt takes the same path as the second of the first gust's three.
  steps = [(7, 8), (16, 8), (2, 10)]
  for (place, words, expected) in [
    (4.0, "Let go to set off 3 bolts.", [Strength.full, :full, :full]),
    (3.0, "2 gusts. Let go to set off 4 bolts.", [Strength.faint, :full, :faint]),
    (1.0, "4 gusts. Let go to set off 4 bolts.", [Strength.faint, :faint, :faint]),
  ] {
    move_to(tab, 1, place)
    wait(200ms)
    expect caption(tab) == words
    expect steps.map(((from, to)) => strength_between(tab, from, to)) == expected
  }
}

// A drag that goes past the clearing gust if any does, and otherwise has bolts in the most gusts.
fn telling_drag(start: Plume) -> (Gust, Size, Game) {
  var drags = List<(Gust, Size, Game)>()
  for layer in 0..start.layer_count() {
    for wind in Wind.all {
      gust = Gust { layer, wind }
      for cells in 2..=4 {
        drags.push((gust, cells, play(start, List.filled(cells, gust))))
      }
    }
  }

  drags.max_by(((_, cells, game)) => {
    (cells - game.turns.size, game.turns.count(turn => not turn.chain.is_empty()), -cells)
  }) else panic("a plume has layers")
}

fn steps_of(path: [Size]) -> List<(Size, Size)> {
  List.filled_by(path.size - 1, i => (min(path[i], path[i + 1]), max(path[i], path[i + 1])))
}

test "on any volcano, a full-strength line joins drawn pockets through the ash that it would cross" {
  set_time_limit(120s)
  index = each(0..levels.size)
  (gust, cells, ahead) = telling_drag(levels[index].puzzle().plume)
  tab = open_game("/?volcano={index + 1}")
  hold(tab, gust.layer + 1, F64(cells * gust.wind.step))
  symbols = drawn_plume(tab).join("")
  last = ahead.turns[ahead.turns.size - 1]
  for flash in last.chain {
    expect symbols[flash.bolt.from] == '+' and symbols[flash.bolt.to] == '-'
    for cell in flash.bolt.path {
      expect (symbols[cell] == '#') == (last.blown.ash[cell] == :thick)
    }
  }

  strong = last.chain.flat_map(flash => steps_of(flash.bolt.path))
  for step in ahead.turns.flat_map(turn => turn.chain.flat_map(it => steps_of(it.bolt.path))) {
    expect strength_between(tab, step.0, step.1) == if strong.has(step) { :full } else { :faint }
  }
}
