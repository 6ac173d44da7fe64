// Suggests a gust, when the player asks for one.
import ./pacing { Pace }
import ./pointer
import ./rules/plume { Gust }
import ./rules/solver { Search }
import ./session
import ./watching

const lookahead = 4

pub type Hint = thinking | found(gust: Gust, gusts_left: Size) | not_found(limit: Size)

pub var hint: Hint? = none

pub action ask() {
  skip if running

  if not session.can_blow { return }
  pointer.cancel()

  // There's nothing to search for while the player is following the known solution.
  known = copy session.puzzle.solution.gusts
  played = session.game.gusts()
  if played.size < known.size and known[..played.size] == played {
    @hint = :found(known[played.size], known.size - played.size)
    return
  }

  @hint = :thinking
  var search = Search(session.game.plume, lookahead), pace = Pace()
  while search.step() { await pace.breathe() }
  @hint = if search.best() is some(best) {
    :found(best.gusts[0], best.gusts.size)
  } else {
    :not_found(search.limit)
  }
}

task forget_on_change {
  restart on session.game, watching.is_open

  ask.stop()
  @hint = none
}
