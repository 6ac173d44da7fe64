// A turn is worked out at once, and then shown over a few seconds. This is its timetable, in
// seconds since the gust.
import ../rules/lightning { Turn, plume_after }
import ../rules/plume { Plume }
import ./geometry { ease_out }

const slide_time = 0.26

// This keeps a chain under three flashes a second.
const bolt_interval = 0.35

// After the last bolt, the chain fades, and the sun rises if the plume is clear.
const fade_time = 0.9
const sunrise_time = 2.4

// By this time every turn has been shown.
pub const long_ago = 1000.0

fn strike_time(bolt: Int) -> F64 { slide_time + bolt_interval * F64(bolt) }

// A moment in the showing of a turn, which is none before the first gust.
pub data Playhead { turn: read Turn?, elapsed: F64 }

// When the chain is over.
fn Playhead.end_time(self) -> F64 { strike_time(@turn?.chain.size else 0) }

pub fn Playhead.is_past_chain(self) -> Bool { @elapsed >= @end_time() }
pub fn Playhead.is_past_sunrise(self) -> Bool { @elapsed >= @end_time() + sunrise_time }

// How far the gust's layer has slid to its new place, from 0 to 1.
pub fn Playhead.slid(self) -> F64 { ease_out(@elapsed / slide_time) }

// How many of the turn's bolts have been seen to fire.
pub fn Playhead.bolts_fired(self) -> Size {
  turn = @turn else return 0
  ((@elapsed - slide_time) / bolt_interval + 1.0).floor().to_int_clamped(0, turn.chain.size)
}

// Seconds since this bolt of the chain struck.
pub fn Playhead.age_of(self, bolt: Int) -> F64 { @elapsed - strike_time(bolt) }

fn Playhead.has_cleared(self) -> Bool { @turn?.settled.is_clear() else false }

// How brightly the chain still burns, from 1 to 0. The one that clears a plume stays in the sky.
pub fn Playhead.afterglow(self) -> F64 {
  if @has_cleared() { 1.0 } else { 1.0 - ease_out((@elapsed - @end_time()) / fade_time) }
}

// How far the night has turned to morning, from 0 to 1.
pub fn Playhead.daylight(self) -> F64 {
  if not @has_cleared() { return 0.0 }
  share = ((@elapsed - @end_time()) / sunrise_time).clamp(0.0, 1.0)
  share * share * (3.0 - 2.0 * share)
}

pub fn Playhead.plume(self, start: Plume) -> Plume {
  turn = @turn else return start
  if @is_past_chain() { return turn.settled }
  plume_after(turn.blown, turn.chain, @bolts_fired())
}
