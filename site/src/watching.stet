// The replay that's being watched. It has a game of its own, and can't change the player's.
import ./pacing { Pace }
import ./playback
import ./rules/game { Game }
import ./rules/replay { Move, Replay }
import ./rules/verdict { Judge, Standing, Verdict }
import ./session

pub var replay: Replay? = none
pub live is_open = @replay is not none

// Whether it came from a link, and isn't of the player's own game.
pub var is_sent = false

// The gusts up to the replay's step, if that's a rest of the player's own game, and not the last.
pub live gusts_to_play_from: Size? = if not @is_sent
    and @replay is some(replay)
    and replay.is_at_rest()
    and replay.can_move(:next_step) {
  replay.step.gusts
} else {
  none
}

live standing: Standing? = if @replay is some(replay) and replay.is_at_rest() {
  Standing { plume: replay.plume(), gusts: replay.step.gusts, par: session.par }
} else {
  none
}

// A verdict is kept with what it's about, so that it can't be shown on another step.
var judged: (Standing, Verdict)? = none

pub fn open_own() {
  if @is_open or session.game.turns.is_empty() { return }
  playback.skip()
  @replay = Replay.from_last_gust(session.game)
}

pub fn open_sent(game: Game) {
  @replay = Replay.from_start(game)
  @is_sent = true
}

pub fn close() {
  @replay = none
  @is_sent = false
}

pub fn can_move(move: Move) -> Bool { @replay is some(replay) and replay.can_move(move) }

pub fn move(move: Move) {
  if edit @replay is some(replay) { replay.move(move) }
}

pub fn verdict() -> Verdict? {
  (about, found) = try @judged
  if about == @standing { found } else { none }
}

task judge_rest {
  restart on @standing

  rest = @standing else return
  known = copy session.puzzle.solution.gusts
  var judge = Judge(rest, known[min(rest.gusts, known.size)..]), pace = Pace()
  loop {
    if judge.step() is some(found) {
      @judged = (rest, found)
      return
    }

    await pace.breathe()
  }
}
