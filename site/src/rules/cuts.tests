import ./campaign { levels }
import ./plume { Gust, Wind }

const etna = levels[1].puzzle().plume

type Change = blow(layer: u8, wind: Wind) | cut(gusts_kept: u8) | undo

test "Undo goes back through every game that there has been, and no farther" (
  changes: List<Change>,
) {
  var game = Game(etna), cuts = Cuts(), earlier = List<Game>()
  for change in changes + List.filled(changes.size + 1, Change.undo) {
    before = copy game
    match change {
      :blow(layer, wind) => if game.blow(Gust { layer: layer % 3, wind }) { earlier.push(before) }
      :cut(gusts_kept) => if not game.turns.is_empty() {
        cuts.cut(edit game, gusts_kept % before.turns.size)
        earlier.push(before)
      }
      :undo => {
        expect cuts.undo(edit game) == not earlier.is_empty()
        expect game == (earlier.pop() else before)
      }
    }

    expect cuts.can_undo(game) == not earlier.is_empty()
  }
}

test "the latest thousand Restarts can be undone" {
  var game = Game(etna), cuts = Cuts()
  for _ in 0..1001 {
    game.blow(Gust { layer: 0, wind: :right })
    cuts.cut(edit game, 0)
  }

  // Each has its gust to take back too.
  for _ in 0..2000 { expect cuts.undo(edit game) }
  expect not cuts.can_undo(game)
}
