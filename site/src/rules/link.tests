import ./campaign { levels }
import ./chart { read_gusts }
import ./game { play }

const etna = levels[1].puzzle().plume

// Links that have been sent are in this form.
test "a link has a digit and a letter for each gust, even of a win" {
  (gusts, text) = each(("1R 3L", "1R3L"), ("2L 2L", "2L2L"))
  game = play(etna, read_gusts(gusts))
  expect write_link(game) == text
  expect read_link(etna, text) == game
}

test "a link that's malformed, blows a missing layer or outlasts its plume is refused whole" {
  text = each("", "2l", "2L2", "0L", "4R", "1R4R", "2L2L1R", "L2", "1R 1R ", "01L", "10L", "1Ré")
  expect read_link(etna, text) is none
}

test "a link holds 200 gusts, and no more" {
  longest = "1R1L".repeat(100)
  var game = read_link(etna, longest) else panic("it was refused")
  expect write_link(game) == longest
  game.blow(Gust { layer: 0, wind: :right })
  expect write_link(game) is none and read_link(etna, longest + "1R") is none
}

test "any game that has begun comes back from its link" (level: u8, winds: List<(u8, Wind)>) {
  start = levels[level % 16].puzzle().plume
  game = play(start, winds.map(((layer, wind)) => Gust { layer: layer % 6, wind }))
  if write_link(game) is some(text) {
    expect read_link(start, text) == game
  } else {
    expect game.turns.is_empty() or game.turns.size > 200
  }
}
