// One attempt at a plume, and the medals that it can earn.
import ./lightning { Turn, strikes, take_turn }
import ./plume { Gust, Plume }

// The plume once the first `count` turns have been played.
pub spec fn plume_at(start: Plume, turns: [Turn], count: Size) -> Plume {
  require count <= turns.size

  if count == 0 { start } else { turns[count - 1].settled }
}

spec fn was_struck(turns: [Turn], cell: Size, turn: Int) -> Bool {
  0 <= turn < turns.size and strikes(turns[turn].chain, cell)
}

pub type Game {
  pub readonly start: Plume,
  pub readonly turns: List<Turn>,
  pub readonly plume: Plume,
}
  // Each turn blows the plume that the last one left, and nothing but a turn changes the plume.
  claim every i, turn in @turns {
    before = plume_at(@start, @turns, i)
    turn.gust.layer < before.layer_count() and turn.blown == before.blown(turn.gust)
  }
  claim every i in 0..@turns.size { not plume_at(@start, @turns, i).is_clear() }
  claim @plume == plume_at(@start, @turns, @turns.size)
  claim every count in 0..=@turns.size {
    plume = plume_at(@start, @turns, count)
    plume.cell_count() == @start.cell_count() and plume.charges.sum() == @start.charges.sum()
  }
  // A bolt's channel is hot for the next two gusts, and no longer.
  claim every count in 0..=@turns.size {
    every cell in 0..@start.cell_count() {
      plume_at(@start, @turns, count).heat[cell]
        == if was_struck(@turns, cell, count - 1) {
          2
        } else if was_struck(@turns, cell, count - 2) {
          1
        } else {
          max(@start.heat[cell] - count, 0)
        }
    }
  }

pub fn Game.new(start: Plume) -> Game {
  claim result.start == start and result.turns.is_empty()

  Game { start, turns: [], plume: start }
}

pub fn Game.gusts(self) -> List<Gust> { @turns.map(turn => turn.gust) }

// Returns false if the game is over, or has no such layer.
pub fn Game.blow(edit self, gust: Gust) -> ignorable Bool {
  claim result == (gust.layer < old @plume.layer_count() and not old @plume.is_clear())
  claim if result { @turns.size == old @turns.size + 1 } else { identical(self, old self) }
  claim if result { @turns.last()?.gust == gust }
  claim @start == old @start and @turns[..old @turns.size] == old @turns
  claim @plume.charges.sum() == old @plume.charges.sum()
  claim terminates
  claim never panics except ["deep recursion"]

  if gust.layer >= @plume.layer_count() or @plume.is_clear() { return false }
  turn = take_turn(@plume, gust)
  @plume = turn.settled
  @turns.push(turn)
  true
}

// Takes back the last gust, and returns false if there's none.
pub fn Game.take_back(edit self) -> Bool {
  claim result == (old @turns.size > 0)
  claim @start == old @start and @turns == old @turns[..max(old @turns.size - 1, 0)]

  if @turns.is_empty() { return false }
  @keep_first(@turns.size - 1)
  true
}

// Takes back every gust but the first `count`.
pub fn Game.keep_first(edit self, count: Size) {
  require count <= @turns.size
  claim @start == old @start and @turns == old @turns[..count]

  @turns.truncate(count)
  @plume = @turns.last()?.settled else @start
}

// The game took these gusts in order, and stopped short only if the plume was clear.
pub spec fn Game.has_played(self, gusts: [Gust]) -> Bool {
  @turns.size <= gusts.size
    and (@turns.size == gusts.size or @plume.is_clear())
    and (every i, turn in @turns { turn.gust == gusts[i] })
}

pub fn play(start: Plume, gusts: [Gust]) -> Game {
  claim result.start == start
  claim if gusts.all(gust => gust.layer < start.layer_count()) { result.has_played(gusts) }

  var game = Game(start)
  for gust in gusts { game.blow(gust) }
  game
}

// Two games from one plume are alike for as long as their gusts are.
pub proof fn same_gusts_give_same_turns(game: Game, other: Game, count: Size) {
  require game.start == other.start and count <= game.turns.size and count <= other.turns.size
  require every i in 0..count { game.turns[i].gust == other.turns[i].gust }
  claim every i in 0..count { game.turns[i] == other.turns[i] }

  if count == 0 { return }
  same_gusts_give_same_turns(game, other, count - 1)
  lightning.one_chain_is_lawful(game.turns[count - 1], other.turns[count - 1])
}

// How many gusts cleared a plume, and how many bolts the last of them set off.
pub data Score { gusts: Size, finale: Size }

pub fn Game.score(self) -> Score? {
  claim (result is not none) == (@turns.size > 0 and every charge in @plume.charges { charge == 0 })
  claim if result is some(score) {
    score.gusts == @turns.size and score.finale == @turns[@turns.size - 1].chain.size
  }

  if not @plume.is_clear() { return none }
  last = try @turns.last()
  Score { gusts: @turns.size, finale: last.chain.size }
}

pub type Medal = cleared | few_gusts | grand_finale

pub fn Score.earns(self, medal: Medal, par: Score) -> Bool {
  match medal {
    :cleared => true
    :few_gusts => @gusts <= par.gusts
    :grand_finale => @finale >= par.finale
  }
}
