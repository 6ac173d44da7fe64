// A turn is worked out at once, and then shown over a few seconds. This is its timetable, in
// seconds since the gust.
import ../rules/game { Game }
import ../rules/lightning { plume_after }
import ../rules/plume { Plume }

pub const slide_time = 0.26

// This keeps a chain under three flashes a second.
const bolt_interval = 0.35

// By this time every replay has ended.
pub const long_ago = 1000.0

pub fn strike_time(bolt: Int) -> F64 { slide_time + bolt_interval * F64(bolt) }

pub fn end_time(game: Game) -> F64 { strike_time(game.turns.last()?.chain.size else 0) }

// How many of the last turn's bolts have been seen to fire.
pub fn bolts_fired(game: Game, elapsed: F64) -> Size {
  turn = game.turns.last() else return 0
  ((elapsed - slide_time) / bolt_interval + 1.0).floor().to_int_clamped(0, turn.chain.size)
}

pub fn plume_at(game: Game, elapsed: F64) -> Plume {
  turn = game.turns.last() else return game.plume
  if elapsed >= end_time(game) { return game.plume }
  plume_after(turn.blown, turn.chain, bolts_fired(game, elapsed))
}
