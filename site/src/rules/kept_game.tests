import ./campaign { levels }
import ./chart { read_gusts }
import ./game { play }
import ./plume { Wind }

const etna = levels[1].puzzle().plume

fn text_of(gusts: Str) -> Text { json.encode(KeptGame { gusts: read_gusts(gusts) }) }

test "any game comes back the same, unless it hasn't begun or is won" (
  level: u8,
  winds: List<(u8, Wind)>,
) {
  start = levels[level % 16].puzzle().plume
  game = play(start, winds.map(((layer, wind)) => Gust { layer: layer % 6, wind }))
  if write_down(game) is some(text) {
    expect resume(start, text) == game
  } else {
    expect game.turns.is_empty() or game.plume.is_clear()
  }
}

test "a won game isn't written down" { expect write_down(play(etna, read_gusts("2L 2L"))) is none }

// Players' browsers hold games in this form.
test "a game is written as its gusts" {
  text = `{"gusts":[{"layer":1,"wind":"left"},{"layer":2,"wind":"right"}]}`
  game = play(etna, read_gusts("2L 3R"))
  expect write_down(game) == text
  expect resume(etna, text) == game
}

test "a game that blows a missing layer, or clears its plume on the way, is refused whole" {
  expect resume(etna, text_of(each("2L 4R", "4R 2L", "2L 2L", "2L 2L 1R"))) is none
}

test "a game that's cut short or damaged is refused whole" {
  text = text_of("2L 3R")
  expect resume(etna, text[..each(0..text.size)]) is none
  for (good, bad) in [("right", "up"), ("2", "-2"), ("2", "2.5"), ("gusts", "guts")] {
    expect resume(etna, text.replace(good, bad)) is none
  }
}
