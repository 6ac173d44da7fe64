// A turn is worked out at once, and then shown over a few seconds. This is its timetable, in
// seconds since the gust.
import ../rules/game { Game }
import ../rules/lightning { plume_after }
import ../rules/plume { Plume }
import ./geometry { ease_out }

pub const slide_time = 0.26

// This keeps a chain under three flashes a second.
const bolt_interval = 0.35

// After the last bolt, the chain fades, and the sun rises if the plume is clear.
const fade_time = 0.9
pub const sunrise_time = 2.4

// By this time every turn has been shown.
pub const long_ago = 1000.0

pub fn strike_time(bolt: Int) -> F64 { slide_time + bolt_interval * F64(bolt) }

pub fn end_time(game: Game) -> F64 { strike_time(game.turns.last()?.chain.size else 0) }

// How many of the last turn's bolts have been seen to fire.
pub fn bolts_fired(game: Game, elapsed: F64) -> Size {
  turn = game.turns.last() else return 0
  ((elapsed - slide_time) / bolt_interval + 1.0).floor().to_int_clamped(0, turn.chain.size)
}

// How brightly the chain still burns, from 1 to 0. The one that clears a plume stays in the sky.
pub fn afterglow(game: Game, elapsed: F64) -> F64 {
  if game.plume.is_clear() { 1.0 } else { 1.0 - ease_out((elapsed - end_time(game)) / fade_time) }
}

// How far the night has turned to morning, from 0 to 1.
pub fn daylight(game: Game, elapsed: F64) -> F64 {
  if game.score() is none { return 0.0 }
  share = ((elapsed - end_time(game)) / sunrise_time).clamp(0.0, 1.0)
  share * share * (3.0 - 2.0 * share)
}

pub fn plume_at(game: Game, elapsed: F64) -> Plume {
  turn = game.turns.last() else return game.plume
  if elapsed >= end_time(game) { return game.plume }
  plume_after(turn.blown, turn.chain, bolts_fired(game, elapsed))
}
