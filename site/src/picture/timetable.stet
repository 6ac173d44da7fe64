// A turn is worked out at once, and then shown over a few seconds. This is its timetable, in
// seconds since the gust. `latest` is the turn that's being shown, which is none before the first.
import ../rules/lightning { Turn, plume_after }
import ../rules/plume { Plume }
import ./geometry { ease_out }

pub const slide_time = 0.26

// This keeps a chain under three flashes a second.
const bolt_interval = 0.35

// After the last bolt, the chain fades, and the sun rises if the plume is clear.
const fade_time = 0.9
pub const sunrise_time = 2.4

// By this time every turn has been shown.
pub const long_ago = 1000.0

pub fn strike_time(bolt: Int) -> F64 { slide_time + bolt_interval * F64(bolt) }

pub fn end_time(latest: read Turn?) -> F64 { strike_time(latest?.chain.size else 0) }

// How many of the turn's bolts have been seen to fire.
pub fn bolts_fired(latest: read Turn?, elapsed: F64) -> Size {
  turn = latest else return 0
  ((elapsed - slide_time) / bolt_interval + 1.0).floor().to_int_clamped(0, turn.chain.size)
}

fn has_cleared(latest: read Turn?) -> Bool { latest?.settled.is_clear() else false }

// How brightly the chain still burns, from 1 to 0. The one that clears a plume stays in the sky.
pub fn afterglow(latest: read Turn?, elapsed: F64) -> F64 {
  if has_cleared(latest) { 1.0 } else { 1.0 - ease_out((elapsed - end_time(latest)) / fade_time) }
}

// How far the night has turned to morning, from 0 to 1.
pub fn daylight(latest: read Turn?, elapsed: F64) -> F64 {
  if not has_cleared(latest) { return 0.0 }
  share = ((elapsed - end_time(latest)) / sunrise_time).clamp(0.0, 1.0)
  share * share * (3.0 - 2.0 * share)
}

pub fn plume_at(start: Plume, latest: read Turn?, elapsed: F64) -> Plume {
  turn = latest else return start
  if elapsed >= end_time(latest) { return turn.settled }
  plume_after(turn.blown, turn.chain, bolts_fired(latest, elapsed))
}
