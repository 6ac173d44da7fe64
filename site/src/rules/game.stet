// One attempt at a plume, and the medals that it can earn.
import ./grid
import ./lightning { Turn, are_opposite, supply, take_turn }
import ./plume { Gust, Plume }

pub type Game { pub readonly plume: Plume, pub readonly turns: List<Turn> }

pub fn Game.new(start: Plume) -> Game { Game { plume: start, turns: [] } }

// Returns false if the game is over, or has no such layer.
pub fn Game.blow(edit self, gust: Gust) -> ignorable Bool {
  claim result == (gust.layer < old @plume.layer_count() and not old @plume.is_clear())
  claim if result { @turns.size == old @turns.size + 1 } else { identical(self, old self) }
  claim @plume.charges.sum() == old @plume.charges.sum()

  if gust.layer >= @plume.layer_count() or @plume.is_clear() { return false }
  turn = take_turn(@plume, gust)
  @plume = turn.settled
  @turns.push(turn)
  true
}

pub fn play(start: Plume, gusts: [Gust]) -> Game {
  var game = Game(start)
  for gust in gusts { game.blow(gust) }
  game
}

// How many gusts cleared a plume, and how many bolts the last of them set off.
pub data Score { gusts: Size, finale: Size }

pub fn Game.score(self) -> Score? {
  if not @plume.is_clear() { return none }
  last = try @turns.last()
  Score { gusts: @turns.size, finale: last.chain.size }
}

pub type Medal = cleared | few_gusts | grand_finale

pub fn Score.earns(self, medal: Medal, par: Score) -> Bool {
  match medal {
    :cleared => true
    :few_gusts => @gusts <= par.gusts
    :grand_finale => @finale >= par.finale
  }
}

// Whether some pocket can never be canceled, however the wind blows. This spots only the plain
// case, where nothing is hot and no two pockets could meet even through thin ash.
pub fn is_stranded(plume: Plume) -> Bool {
  if plume.is_clear() or plume.heat.any(turns => turns > 0) { return false }
  for from, charge in plume.charges {
    if charge <= 0 { continue }
    for to in 0..plume.cell_count() {
      if are_opposite(plume, from, to) and fewest_cells(from, to) <= supply(plume, from, to) {
        return false
      }
    }
  }

  true
}

// The shortest that any gusts could make a path between two pockets.
fn fewest_cells(from: Size, to: Size) -> Int {
  layers_apart = (grid.layer_of(from) - grid.layer_of(to)).abs()
  if layers_apart > 0 { return layers_apart + 1 }
  columns_apart = (from - to).abs()
  min(columns_apart, grid.columns - columns_apart) + 1
}
