// Spots a plume whose last pockets can never meet, so that the player can be told.
import ./game { Game, plume_at }
import ./grid
import ./lightning { Flash, are_opposite, supply }
import ./plume { Gust, Plume }
import ./route { Resistance, cost_of, is_path }

part proofs/stranded

// Whether some pocket can never be canceled, however the wind blows. This spots only the plain
// case, where nothing is hot and no two pockets could meet even through thin ash.
pub fn is_stranded(plume: Plume) -> Bool {
  claim result == (not plume.is_clear() and is_cold_and_apart(plume))

  if plume.is_clear() or plume.heat.any(turns => turns > 0) { return false }
  for from, charge in plume.charges {
    if charge <= 0 { continue }
    for to in 0..plume.cell_count() {
      if are_opposite(plume, from, to) and fewest_cells(from, to) <= supply(plume, from, to) {
        return false
      }
    }
  }

  true
}

// The warning is never false: no game from a stranded plume has a bolt, however long it goes on.
pub proof fn stranded_pockets_never_meet(game: Game) {
  require is_stranded(game.start)
  claim every turn in game.turns { turn.chain.is_empty() }

  stays_stranded(game, game.turns.size)
}

spec fn is_cold_and_apart(plume: Plume) -> Bool {
  (every turns in plume.heat { turns == 0 })
    and (every from in 0..plume.cell_count() {
      every to in 0..plume.cell_count() { are_apart(plume, from, to) }
    })
}

spec fn are_apart(plume: Plume, from: Size, to: Size) -> Bool {
  not are_opposite(plume, from, to) or fewest_cells(from, to) > supply(plume, from, to)
}

// The shortest that any gusts could make a path between two pockets.
fn fewest_cells(from: Size, to: Size) -> Int {
  layers_apart = (grid.layer_of(from) - grid.layer_of(to)).abs()
  if layers_apart > 0 { return layers_apart + 1 }
  columns_apart = (from - to).abs()
  min(columns_apart, grid.columns - columns_apart) + 1
}
