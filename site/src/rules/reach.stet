// How near a pocket is to flashing.
import ./lightning { Bolt, are_opposite, supply }
import ./plume { Ash, Plume }
import ./route { Survey, cost_of, is_best_path, is_path }

pub fn shortfall(plume: Plume, bolt: Bolt) -> Int { bolt.cost - supply(plume, bolt.from, bolt.to) }

// The bolt that would join two pockets if they could pay for it.
fn easiest_bolt(plume: Plume, from: Size, to: Size) -> Bolt {
  require are_opposite(plume, from, to)
  claim result.from == from and result.to == to
  claim is_best_path(plume.resistances(), result.path, from, to)
  claim result.cost == cost_of(plume.resistances(), result.path)

  beyond_any_path = plume.cell_count() * Ash.thick.resistance + 1
  survey = Survey(plume.resistances(), to, beyond_any_path)
  Bolt { from, to, path: survey.path_from(from), cost: survey.cost_from(from) }
}

// Each positive pocket's nearest miss, where that falls short by only 1.
pub fn close_calls(plume: Plume) -> List<Bolt> {
  var bolts = List<Bolt>()
  for cell, charge in plume.charges {
    if charge > 0 and nearest_miss(plume, cell) is some(bolt) and shortfall(plume, bolt) == 1 {
      bolts.push(bolt)
    }
  }

  bolts
}

spec fn is_easiest_at(plume: Plume, cell: Size, bolt: Bolt) -> Bool {
  (bolt.from == cell or bolt.to == cell)
    and are_opposite(plume, bolt.from, bolt.to)
    and is_best_path(plume.resistances(), bolt.path, bolt.from, bolt.to)
    and bolt.cost == cost_of(plume.resistances(), bolt.path)
}

// No path between these two cells misses by less than `miss`.
spec fn misses_by_at_least(plume: Plume, from: Size, to: Size, miss: Int) -> Bool {
  every path: List<Size> {
    if are_opposite(plume, from, to) and is_path(plume.cell_count(), path, from, to) {
      cost_of(plume.resistances(), path) - supply(plume, from, to) >= miss
    }
  }
}

spec fn is_nearest_at(plume: Plume, cell: Size, other: Size, bolt: Bolt) -> Bool {
  miss = bolt.cost - supply(plume, bolt.from, bolt.to)
  misses_by_at_least(plume, cell, other, miss) and misses_by_at_least(plume, other, cell, miss)
}

// Of the bolts that would start or end at a cell, the one that falls short by least.
pub fn nearest_miss(plume: Plume, cell: Size) -> Bolt? {
  claim if result is some(bolt) { is_easiest_at(plume, cell, bolt) }
  claim every other in 0..plume.cell_count() {
    if are_opposite(plume, cell, other) or are_opposite(plume, other, cell) { result is not none }
  }

  claim if result is some(bolt) {
    every other in 0..plume.cell_count() { is_nearest_at(plume, cell, other, bolt) }
  }

  var nearest: Bolt? = none
  for other in 0..plume.cell_count() {
    invariant every earlier in 0..other {
      if nearest is some(best) {
        is_nearest_at(plume, cell, earlier, best)
      } else {
        not are_opposite(plume, cell, earlier) and not are_opposite(plume, earlier, cell)
      }
    }

    (from, to) = if are_opposite(plume, cell, other) { (cell, other) } else { (other, cell) }
    if not are_opposite(plume, from, to) { continue }
    bolt = easiest_bolt(plume, from, to)
    if nearest is some(rival) and shortfall(plume, rival) <= shortfall(plume, bolt) { continue }
    nearest = bolt
  }

  nearest
}
