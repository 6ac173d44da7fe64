import test_tabs { BrowserTab, css, wait }
import ./helpers {
  blow, caption, color_in, description, drawn_heat, drawn_lightning, drawn_plume, figures, hold,
  layout_of, move_to, open_game, press_keys, saved_data, swipe,
}
import ./picture/geometry { Point }
import ./rules/campaign { levels }
import ./rules/game { Game, play }
import ./rules/plume { Gust, Plume, Wind }

with test_tabs

const etna = "/?volcano=2"
const no_flash = "Let go to blow this layer. Nothing will flash yet."

// The place of Etna's +2, as a screen reader is told it.
fn place_of_pocket(tab: BrowserTab) -> Int {
  description(tab).cut_text("+2").0.split(',').list().size
}

fn expect_full_win(tab: BrowserTab, words: Str) {
  wait(4s)
  expect tab.texts(css(".result h2")) == [words] and tab.count(css(".result .earned")) == 3
}

test "one drag blows Etna's gap two cells, and costs nothing until it's let go" {
  tab = open_game(etna)
  hold(tab, 2, -2.0)
  expect caption(tab) == "2 gusts. Let go to set off 1 bolt, and clear the plume!"
  expect figures(tab)[0] == "0 par 2" and saved_data(tab).is_empty()
  tab.pointer_up()
  expect_full_win(tab, "Cleared in 2 gusts, ending with 1 bolt")
}

test "a long drag costs a gust for each cell, which are all kept, and Undo takes back one" {
  tab = open_game(etna)
  hold(tab, 1, 3.0)
  expect caption(tab) == "3 gusts. {no_flash}"
  tab.pointer_up()
  expect figures(tab)[0] == "3 par 2" and place_of_pocket(tab) == 7
  tab.click("Undo")
  expect figures(tab)[0] == "2 par 2" and place_of_pocket(tab) == 6
  hold(tab, 1, 2.0)
  tab.pointer_up()
  tab.reload()
  expect figures(tab)[0] == "4 par 2" and place_of_pocket(tab) == 8
}

test "a drag goes four cells at most, and is drawn wrapping round" {
  tab = open_game(etna)
  hold(tab, 1, -6.0, from: 8.0)
  expect caption(tab).starts_with("4 gusts.") and drawn_plume(tab)[0] == "........+"
  tab.pointer_up()
  expect figures(tab)[0] == "4 par 2" and place_of_pocket(tab) == 9
  hold(tab, 1, 3.0)
  expect drawn_plume(tab) == ["..+......", "######.##", "....-...."]
}

test "a drag can be lengthened, turned round and brought back, or canceled" {
  tab = open_game(etna)
  hold(tab, 1, 1.4)
  expect caption(tab) == no_flash
  move_to(tab, 1, 6.6)
  expect caption(tab).starts_with("2 gusts.")
  move_to(tab, 1, 2.0)
  expect caption(tab).starts_with("3 gusts.") and drawn_plume(tab)[0] == "+........"
  move_to(tab, 1, 5.0)
  tab.pointer_up()
  expect figures(tab)[0] == "0 par 2"
  hold(tab, 1, 3.0)
  tab.press("escape")
  tab.pointer_up()
  expect figures(tab)[0] == "0 par 2" and place_of_pocket(tab) == 4
}

test "Undo, a replay or an interrupted touch cancels all of a long drag" {
  tab = open_game(etna)
  blow(tab, "1R 1R", patience: 0s)
  for keys in ["z", "v escape"] {
    hold(tab, 1, 3.0)
    press_keys(tab, keys)
    tab.pointer_up()
    expect figures(tab)[0] == "1 par 2"
  }

  hold(tab, 1, 3.0, from: 3.0, finger: 1)
  expect caption(tab).starts_with("3 gusts.")
  tab.cancel_touch()
  expect figures(tab)[0] == "1 par 2" and place_of_pocket(tab) == 5
}

test "a quick swipe with a finger is one gust" {
  tab = open_game(etna)
  swipe(tab, 1, 3.0, from: 3.0, finger: 1)
  wait(100ms)
  tab.finger_up()
  expect figures(tab)[0] == "1 par 2" and place_of_pocket(tab) == 5
}

test "each drag is a swipe for its own first 0.3 seconds, even if the pointer is still" {
  tab = open_game(etna)
  move_to(tab, 1, 1.0)
  tab.pointer_down()
  wait(200ms)
  tab.pointer_up()
  swipe(tab, 1, 3.0, from: 1.0)
  wait(290ms)
  expect caption(tab) == no_flash
  wait(20ms)
  expect caption(tab) == "3 gusts. {no_flash}"
}

test "a finger clears Pinatubo with one drag" {
  tab = open_game("/?volcano=13")
  hold(tab, 3, 4.0, from: 3.0, finger: 1)
  expect caption(tab) == "4 gusts. Let go to set off 8 bolts, and clear the plume!"
  tab.finger_up()
  expect_full_win(tab, "Cleared in 4 gusts, ending with 8 bolts")
}

test "a drag that goes past the gust that clears the plume is priced only as far as that" {
  (address, layer, cells, gusts) = each((etna, 2, -4.0, "2 gusts"), ("/", 1, 3.0, "1 gust"))
  tab = open_game(address)
  hold(tab, layer, cells)
  expect caption(tab) == "{gusts}. Let go to set off 1 bolt, and clear the plume!"
  tab.pointer_up()
  expect_full_win(tab, "Cleared in {gusts}, ending with 1 bolt")
}

test "the forecast draws and counts the bolts of every gust, and not just the last" {
  set_time_limit(120s)
  tab = open_game("/?volcano=9")
  hold(tab, 1, -2.0)
  expect caption(tab) == "2 gusts. Let go to set off 3 bolts."

  // Pockets are drawn over the forecast, so only the ash can be compared.
  symbols = drawn_plume(tab).join("")
  forecast = drawn_lightning(tab).filter(cell => symbols[cell] is '.' | '#')
  expect [(6, 14), (14, 23), (23, 32)].all(((a, b)) => strength_between(tab, a, b) == :faint)
  tab.pointer_up()
  wait(4s)
  (earlier, last) = (drawn_heat(tab, 1), drawn_heat(tab, 2))
  expect earlier == [14, 23, 32]
  expect forecast == last.filter(cell => symbols[cell] is '.' | '#') and not forecast.is_empty()
}

test "each gust's bolts are shown in turn, and the result waits for the last" {
  tab = open_game("/?volcano=6")
  hold(tab, 2, -2.0)
  expect caption(tab) == "2 gusts. Let go to set off 4 bolts, and clear the plume!"
  tab.set_frame_rate(20)
  tab.pointer_up()
  var seen = List<Text>()
  while tab.count(css(".result")) == 0 {
    expect figures(tab)[0] == "2 par 2"
    now = figures(tab)[1..].join(", ").replace(" goal 5", "")
    if seen.last() != now { seen.push(now) }
    wait(100ms)
  }

  expect seen == ["±10, 0", "±8, 1", "±8, 0", "±6, 1", "±3, 2", "±0, 3"]
  expect tab.is_visible("Cleared in 2 gusts, ending with 3 bolts")
}

test "a gust, Undo or Restart cuts short all of a long drag's lightning" {
  set_time_limit(120s)
  (key, gusts) = each(("right", "1L 1L 1L 1L 2R"), ("z", "1L 1L 1L"), ("r", ""))
  tab = open_game("/?volcano=7")
  press_keys(tab, "down down")
  hold(tab, 1, -4.0)
  before = figures(tab)[1]
  tab.pointer_up()

  // The first of the four gusts has three bolts, and none has been seen yet.
  expect figures(tab)[..2] == ["4 par 2", before]
  tab.press(key)
  wait(1s)
  left = (figures(tab), drawn_plume(tab))
  tab.press("r")
  blow(tab, gusts, patience: 1s)
  expect left == (figures(tab), drawn_plume(tab))
}

test "a held layer is drawn no farther than the gust that clears the plume, and follows again" {
  set_time_limit(120s)
  tab = open_game(etna)
  hold(tab, 2, -4.0)
  expect caption(tab) == "2 gusts. Let go to set off 1 bolt, and clear the plume!"
  expect drawn_plume(tab)[1] == "####.####" and drawn_lightning(tab).has(9 + 4)
  move_to(tab, 2, 4.0)
  expect drawn_plume(tab)[1] == "#####.###"
}

test "a layer that was held past the clearing gust stays where it was drawn as it's let go" {
  set_time_limit(120s)
  tab = open_game()
  hold(tab, 1, 3.0)
  expect caption(tab).starts_with("1 gust.") and drawn_plume(tab)[0] == "##.+.##.."
  tab.set_frame_rate(60)
  tab.pointer_up()
  for _ in 0..4 {
    wait(20ms)
    expect color_in(tab, layout_of(tab), 3, Point { y: -0.2 }).r > 240
  }
}

type Strength = absent | faint | full

// How strongly a forecast's line is drawn between two neighbors, judged against the ash beside it.
fn strength_between(tab: BrowserTab, from: Int, to: Int) -> Strength {
  layout = layout_of(tab)
  along = (layout.center_of(to) - layout.center_of(from)) * (1.0 / layout.pitch)
  aside = Point { x: along.y, y: -along.x } * 0.08
  on_line = color_in(tab, layout, from, along * 0.5)
  if on_line.r > 215 and on_line.g > 215 and on_line.b > 230 { return :full }
  beside = [1.0, -1.0].sum(side => color_in(tab, layout, from, along * 0.5 + aside * side).b) / 2
  if on_line.b > beside + 25 { :faint } else { :absent }
}

test "only the last gust's lines are at full strength, even if it has none" {
  set_time_limit(120s)
  tab = open_game("/?volcano=7")
  hold(tab, 1, -1.0)

  // The second gust's one bolt takes the same path as the second of the first gust's three.
  steps = [(7, 8), (16, 8), (2, 10)]
  for (place, words, expected) in [
    (4.0, "Let go to set off 3 bolts.", [Strength.full, :full, :full]),
    (3.0, "2 gusts. Let go to set off 4 bolts.", [Strength.faint, :full, :faint]),
    (1.0, "4 gusts. Let go to set off 4 bolts.", [Strength.faint, :faint, :faint]),
  ] {
    move_to(tab, 1, place)
    wait(200ms)
    expect caption(tab) == words
    expect steps.map(((from, to)) => strength_between(tab, from, to)) == expected
  }
}

// A drag that goes past the clearing gust if any does, and otherwise has bolts in the most gusts.
fn telling_drag(start: Plume) -> (Gust, Size, Game) {
  var drags = List<(Gust, Size, Game)>()
  for layer in 0..start.layer_count() {
    for wind in Wind.all {
      gust = Gust { layer, wind }
      for cells in 2..=4 {
        drags.push((gust, cells, play(start, List.filled(cells, gust))))
      }
    }
  }

  drags.max_by(((_, cells, game)) => {
    (cells - game.turns.size, game.turns.count(turn => not turn.chain.is_empty()), -cells)
  }) else panic("a plume has layers")
}

fn steps_of(path: [Size]) -> List<(Size, Size)> {
  List.filled_by(path.size - 1, i => (min(path[i], path[i + 1]), max(path[i], path[i + 1])))
}

test "on any volcano, a full-strength line joins drawn pockets through the ash that it would cross" {
  set_time_limit(120s)
  index = each(0..levels.size)
  (gust, cells, ahead) = telling_drag(levels[index].puzzle().plume)
  tab = open_game("/?volcano={index + 1}")
  hold(tab, gust.layer + 1, F64(cells * gust.wind.step))
  symbols = drawn_plume(tab).join("")
  last = ahead.turns[ahead.turns.size - 1]
  for flash in last.chain {
    expect symbols[flash.bolt.from] == '+' and symbols[flash.bolt.to] == '-'
    for cell in flash.bolt.path {
      expect (symbols[cell] == '#') == (last.blown.ash[cell] == :thick)
    }
  }

  strong = last.chain.flat_map(flash => steps_of(flash.bolt.path))
  for step in ahead.turns.flat_map(turn => turn.chain.flat_map(it => steps_of(it.bolt.path))) {
    expect strength_between(tab, step.0, step.1) == if strong.has(step) { :full } else { :faint }
  }
}

test "a replay that cuts a long drag's lightning short has all its gusts, and so does Undo" {
  set_time_limit(120s)
  tab = open_game("/?volcano=7")
  hold(tab, 1, -4.0)
  tab.pointer_up()
  tab.click("Replay")
  expect caption(tab).starts_with("Gust 4 blew layer 1 left.")
  for _ in 0..3 { tab.click("Previous rest") }
  tab.click("Play from here")
  expect figures(tab) == ["1 par 2", "±7", "3 goal 8"]
  tab.click("Undo")
  expect figures(tab) == ["4 par 2", "±5", "0 goal 8"] and tab.count(css(".surging")) == 0
}
