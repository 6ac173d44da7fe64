// Which bolts fire, in what order, and what each one does to the plume.
import ./plume { Gust, Plume }
import ./route { Resistance, Survey, cost_of, is_best_path, is_path }

part proofs/lightning

// A bolt's channel is hot for the rest of its own turn, and for two more.
const fresh_heat = 3

// A bolt runs from a positive pocket to a negative one.
pub data Bolt { from: Size, to: Size, path: List<Size>, cost: Int }

pub fn are_opposite(plume: Plume, from: Size, to: Size) -> Bool {
  from < plume.cell_count()
    and to < plume.cell_count()
    and plume.charges[from] > 0
    and plume.charges[to] < 0
}

// Two pockets supply their two sizes added together, so +3 and -1 supply 4.
pub fn supply(plume: Plume, from: Size, to: Size) -> Int {
  require are_opposite(plume, from, to)
  claim result == plume.charges[from].abs() + plume.charges[to].abs()

  plume.charges[from] - plume.charges[to]
}

// No path at all is easy enough for any positive pocket to reach this one.
spec fn is_out_of_reach(plume: Plume, to: Size) -> Bool {
  every from in 0..plume.cell_count() {
    every path: List<Size> {
      if are_opposite(plume, from, to) and is_path(plume.cell_count(), path, from, to) {
        cost_of(plume.resistances(), path) > supply(plume, from, to)
      }
    }
  }
}

pub spec fn is_calm(plume: Plume) -> Bool {
  every to in 0..plume.cell_count() { is_out_of_reach(plume, to) }
}

// The bolt takes the path of least resistance, and its two pockets can pay for that path.
spec fn can_fire(plume: Plume, bolt: Bolt) -> Bool {
  are_opposite(plume, bolt.from, bolt.to)
    and is_best_path(plume.resistances(), bolt.path, bolt.from, bolt.to)
    and bolt.cost == cost_of(plume.resistances(), bolt.path)
    and bolt.cost <= supply(plume, bolt.from, bolt.to)
}

// No bolt that could strike this pocket should go before `bolt`. The cheaper goes first, then the
// one whose negative pocket reads first, and then the one whose positive pocket does.
spec fn has_no_rival_at(plume: Plume, bolt: Bolt, to: Size) -> Bool {
  every from in 0..plume.cell_count() {
    every path: List<Size> {
      if are_opposite(plume, from, to) and is_path(plume.cell_count(), path, from, to) {
        cost = cost_of(plume.resistances(), path)
        cost > supply(plume, from, to) or (bolt.cost, bolt.to, bolt.from) <= (cost, to, from)
      }
    }
  }
}

spec fn fires_first(plume: Plume, bolt: Bolt) -> Bool {
  every to in 0..plume.cell_count() { has_no_rival_at(plume, bolt, to) }
}

// A bolt that fired, with the plume just before and after it. Only this file can make one.
pub type Flash {
  pub readonly bolt: Bolt,
  pub readonly amount: Int,
  pub readonly before: Plume,
  pub readonly after: Plume,
}
  claim can_fire(@before, @bolt)
  claim fires_first(@before, @bolt)
  // It cancels the same whole amount at each end, and changes no other charge and no ash.
  claim @after.ash == @before.ash
  claim @amount == min(@before.charges[@bolt.from], -@before.charges[@bolt.to])
  claim @after.charges[@bolt.from] == @before.charges[@bolt.from] - @amount
  claim @after.charges[@bolt.to] == @before.charges[@bolt.to] + @amount
  claim every cell in 0..@before.cell_count() {
    cell == @bolt.from or cell == @bolt.to or @after.charges[cell] == @before.charges[cell]
  }
  // It heats its path, and nothing else.
  claim every cell in 0..@before.cell_count() {
    @after.heat[cell] == if @bolt.path.has(cell) { 3 } else { @before.heat[cell] }
  }
  // A flash always uses up charge, and never upsets the balance of positive and negative.
  claim @after.charge_left() < @before.charge_left()
  claim @after.charges.sum() == @before.charges.sum()

// What the bolt paid for each cell of its path, from the positive end.
pub fn Flash.costs(self) -> List<Int> {
  claim result.size == @bolt.path.size
  claim every i, cell in @bolt.path { result[i] == @before.resistances()[cell] }
  claim result.sum() == @bolt.cost

  @bolt.path.map(cell => Int(@before.resistance_at(cell)))
}

// The cheapest bolt that can strike a negative pocket. Of equals, it's the one whose positive
// pocket reads first.
fn cheapest_bolt_to(plume: Plume, to: Size) -> Bolt? {
  require to < plume.cell_count() and plume.charges[to] < 0
  claim if result is some(bolt) { can_fire(plume, bolt) } else { is_out_of_reach(plume, to) }
  claim if result is some(bolt) { bolt.to == to and has_no_rival_at(plume, bolt, to) }

  // There's no need to look farther than the strongest pocket could reach.
  strongest = plume.charges.max() else 0
  survey = Survey(plume.resistances(), to, strongest - plume.charges[to] + 1)
  var nearest: Size? = none
  for from in 0..plume.cell_count() {
    invariant every earlier in 0..from {
      if are_opposite(plume, earlier, to)
          and survey.cost_from(earlier) <= supply(plume, earlier, to) {
        nearest is some(best)
          and (survey.cost_from(best), best) <= (survey.cost_from(earlier), earlier)
      }
    }

    if not are_opposite(plume, from, to) { continue }
    if survey.cost_from(from) > supply(plume, from, to) { continue }
    if nearest is some(rival) and survey.cost_from(rival) <= survey.cost_from(from) { continue }
    nearest = from
  }

  proof survey.costs_are_least()
  from = try nearest
  Bolt { from, to, path: survey.path_from(from), cost: survey.cost_from(from) }
}

// The cheapest bolt fires first. Of equals, it's the one whose negative pocket reads first.
pub fn next_flash(plume: Plume) -> Flash? {
  claim if result is some(flash) { flash.before == plume } else { is_calm(plume) }

  var cheapest: Bolt? = none
  for to, charge in plume.charges {
    invariant if cheapest is some(best) { can_fire(plume, best) and best.to < to }
    invariant every earlier in 0..to {
      if cheapest is some(best) {
        has_no_rival_at(plume, best, earlier)
      } else {
        is_out_of_reach(plume, earlier)
      }
    }

    if charge >= 0 { continue }
    bolt = cheapest_bolt_to(plume, to) else continue
    if cheapest is some(rival) and rival.cost <= bolt.cost { continue }
    cheapest = bolt
  }

  strike(plume, try cheapest)
}

fn strike(plume: Plume, take bolt: Bolt) -> Flash {
  proved require can_fire(plume, bolt) and fires_first(plume, bolt)
  claim result.before == plume

  amount = min(plume.charges[bolt.from], -plume.charges[bolt.to])
  var charges = plume.charges, heat = plume.heat
  charges[bolt.from] -= amount
  charges[bolt.to] += amount
  for cell in bolt.path { heat[cell] = fresh_heat }
  Flash { bolt, amount, before: plume, after: Plume { ash: plume.ash, charges, heat } }
}

// All that follows from one gust. `blown` is the plume before the first bolt, and `settled` is the
// plume that the next gust will find. Only this file can make one.
pub type Turn {
  pub readonly gust: Gust,
  pub readonly blown: Plume,
  pub readonly chain: List<Flash>,
  pub readonly settled: Plume,
}
  // Each bolt meets the plume that the last one left, and they go on until none can fire.
  claim every i in 0..@chain.size { @chain[i].before == plume_after(@blown, @chain, i) }
  claim is_calm(plume_after(@blown, @chain, @chain.size))
  claim @settled == plume_after(@blown, @chain, @chain.size).cooled()
  claim is_calm(@settled) and @settled.ash == @blown.ash
  claim every cell in 0..@blown.cell_count() {
    @settled.heat[cell] == if strikes(@chain, cell) { 2 } else { max(@blown.heat[cell] - 1, 0) }
  }

pub spec fn strikes(chain: [Flash], cell: Size) -> Bool {
  any flash in chain { flash.bolt.path.has(cell) }
}

// The plume once the first `count` bolts of a chain have fired.
pub fn plume_after(start: Plume, chain: [Flash], count: Size) -> Plume {
  require count <= chain.size

  if count == 0 { start } else { chain[count - 1].after }
}

pub fn take_turn(plume: Plume, gust: Gust) -> Turn {
  require gust.layer < plume.layer_count()
  claim result.gust == gust and result.blown == plume.blown(gust)
  claim result.settled.charges.sum() == plume.charges.sum()
  claim terminates
  claim never panics except ["deep recursion"]

  blown = plume.blown(gust)
  var chain = List<Flash>(), now = blown
  while next_flash(now) is some(flash) {
    invariant now.ash == blown.ash
    invariant every cell in 0..blown.cell_count() {
      now.heat[cell] == if strikes(chain, cell) { fresh_heat } else { blown.heat[cell] }
    }

    decreases now.charge_left()

    now = flash.after
    chain.push(flash)
  }

  settled = now.cooled()
  proof cooling_keeps_calm(now, settled)
  Turn { gust, blown, chain, settled }
}

// The claims on Flash and Turn leave nothing to choose, so ties go the same way each time.
pub proof fn one_chain_is_lawful(turn: Turn, other: Turn) {
  require turn.blown == other.blown
  claim turn.chain == other.chain and turn.settled == other.settled

  count = min(turn.chain.size, other.chain.size)
  chains_agree(turn, other, count)

  // Neither chain can go on from where the other found the plume calm.
  if turn.chain.get(count) is some(extra) { flashing_is_not_calm(extra) }

  // The same holds with the two swapped.
  if other.chain.get(count) is some(extra) { flashing_is_not_calm(extra) }
}
