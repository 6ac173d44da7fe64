// What the page shows: a replay's step if one is open, and otherwise the game as far as its
// lightning has got.
import ./playback
import ./rules/game { Score }
import ./session
import ./watching

pub live plume = watching.replay?.plume() else playback.plume
pub live gusts = watching.replay?.step.gusts else session.game.turns.size
pub live chain = watching.replay?.chain_so_far() else playback.bolts_fired

// The score of a win, once its last bolt has been shown.
pub live final_score: Score? = if playback.is_settled and not watching.is_open {
  session.game.score()
} else {
  none
}
