// A game that's gone through a step at a time: the start, and then each gust's bolts and its rest.
import ./game { Game, plume_at }
import ./lightning { Flash, plume_after }
import ./plume { Plume }

// This many gusts have been blown, and this many of the last one's bolts have fired. It's a rest
// once they all have, and otherwise the step of the next bolt.
pub data Step { gusts: Size, fired: Size }

fn bolts_of(game: Game, gusts: Size) -> Size {
  require gusts <= game.turns.size

  if gusts == 0 { 0 } else { game.turns[gusts - 1].chain.size }
}

fn rest_after(game: Game, gusts: Size) -> Step { Step { gusts, fired: bolts_of(game, gusts) } }

spec fn Step.is_in(self, game: Game) -> Bool {
  @gusts <= game.turns.size and @fired <= bolts_of(game, @gusts)
}

spec fn Step.is_rest_in(self, game: Game) -> Bool {
  @gusts <= game.turns.size and @fired == bolts_of(game, @gusts)
}

spec fn Step.is_before(self, other: Step) -> Bool { (@gusts, @fired) < (other.gusts, other.fired) }

pub table Move  | is_forward: Bool | is_to_rest: Bool {
  previous_rest | false            | true
  previous_step | false            | false
  next_step     | true             | false
  next_rest     | true             | true
}

// The step is of the kind that this move goes to, and lies in its direction.
spec fn Move.could_reach(self, game: Game, from: Step, to: Step) -> Bool {
  (if @is_to_rest { to.is_rest_in(game) } else { to.is_in(game) })
    and (if @is_forward { from.is_before(to) } else { to.is_before(from) })
}

pub type Replay { pub readonly game: Game, pub readonly step: Step }
  claim @step.is_in(@game)

pub fn Replay.from_start(take game: Game) -> Replay {
  Replay { game, step: Step { gusts: 0, fired: 0 } }
}

pub fn Replay.from_last_gust(take game: Game) -> Replay {
  step = Step { gusts: game.turns.size, fired: 0 }
  Replay { game, step }
}

// How many bolts this step's gust sets off in all.
pub fn Replay.bolt_count(self) -> Size { bolts_of(@game, @step.gusts) }

pub fn Replay.is_at_rest(self) -> Bool { @step.fired == @bolt_count() }

// A bolt's own number, or at a rest the length of the chain before it.
pub fn Replay.chain_so_far(self) -> Size { min(@step.fired + 1, @bolt_count()) }

// The bolt that this step shows.
pub fn Replay.flash(self) -> read Flash? {
  claim (result is none) == @step.is_rest_in(@game)
  claim if result is some(flash) { flash == @game.turns[@step.gusts - 1].chain[@step.fired] }

  if @is_at_rest() { return none }
  @game.turns[@step.gusts - 1].chain[@step.fired]
}

// The plume just as this step's bolt finds it, or as its gust left it.
pub fn Replay.plume(self) -> Plume {
  claim result
    == if @step.is_rest_in(@game) {
      plume_at(@game.start, @game.turns, @step.gusts)
    } else {
      turn = @game.turns[@step.gusts - 1]
      plume_after(turn.blown, turn.chain, @step.fired)
    }

  if @flash() is some(flash) { return flash.before }
  if @step.gusts == 0 { @game.start } else { @game.turns[@step.gusts - 1].settled }
}

pub fn Replay.can_move(self, move: Move) -> Bool {
  if move.is_forward { @step != rest_after(@game, @game.turns.size) } else { @step.gusts > 0 }
}

// Goes to the nearest step or rest in that direction, and stays put only if there's none.
pub fn Replay.move(edit self, move: Move) {
  claim @game == old @game
  claim @step == old @step or move.could_reach(@game, old @step, @step)
  claim every other: Step {
    if move.could_reach(@game, old @step, other) {
      @step != old @step and (other == @step or move.could_reach(@game, @step, other))
    }
  }

  if not @can_move(move) { return }
  (gusts, fired) = (@step.gusts, @step.fired)
  @step = match move {
    :previous_step if fired > 0 => Step { gusts, fired: fired - 1 }
    :previous_step | :previous_rest => rest_after(@game, gusts - 1)
    :next_step if @is_at_rest() => Step { gusts: gusts + 1, fired: 0 }
    :next_step => Step { gusts, fired: fired + 1 }
    :next_rest => rest_after(@game, if @is_at_rest() { gusts + 1 } else { gusts })
  }
}
