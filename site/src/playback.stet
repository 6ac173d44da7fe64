// How much of the game's lightning has been shown. A gust is worked out at once, and this then
// plays it out a bolt at a time, with its sound.
import browser
import ./picture/timetable { Playhead, long_ago }
import ./rules/lightning { Turn }
import ./session
import ./sound

// A long drag blows its gusts at once, and they're shown one after another. This many are waiting.
var turns_waiting: Size = 0
pub live turns_begun = Size(session.game.turns.size - @turns_waiting)
live turn_shown: Turn? = session.game.turns[..@turns_begun].last()

// Seconds since the gust that's being shown.
var elapsed = long_ago

pub live playhead = Playhead { turn: @turn_shown, elapsed: @elapsed }

// How many cells the layer had been dragged beyond where that gust found it.
pub var head_start = 0.0

pub live plume = @playhead.plume(session.game.start)
pub live bolts_fired = @playhead.bolts_fired()
pub live is_settled = @turns_waiting == 0 and @playhead.is_past_chain()

// Shows the game's last few gusts, whose layer a drag has already moved by this many cells. That
// cuts short any earlier lightning, so the player never has to wait.
pub fn start(gusts: Size, already_moved: F64) {
  // The drag has shown all that there is to see of the gusts before the first bolt.
  added = session.game.turns[session.game.turns.size - gusts..]
  quiet = added.find_where(turn => not turn.chain.is_empty()) else gusts - 1
  @turns_waiting = gusts - quiet - 1
  @head_start = already_moved - F64(quiet)
  play_turns()
}

// Shows the game at rest.
pub fn skip() {
  play_turns.stop()
  @turns_waiting = 0
  @elapsed = long_ago
}

action play_turns() {
  restart if running

  @elapsed = 0.0
  sound.gust()
  var last_frame = await Window.next_frame()
  while not @playhead.is_past_sunrise() {
    now = await Window.next_frame()

    // A hidden tab gets no frames, and its lightning waits for the player to come back.
    advance(min(now - last_frame, 250.0) / 1000.0)
    last_frame = now
  }

  @elapsed = long_ago
}

fn advance(seconds: F64) {
  (fired_before, was_settled) = (@bolts_fired, @is_settled)
  @elapsed += seconds
  if @bolts_fired > fired_before { sound.thunder(@bolts_fired - 1) }
  if @is_settled and not was_settled and session.game.plume.is_clear() { sound.sunrise() }
  if @turns_waiting > 0 and @playhead.is_past_chain() {
    @turns_waiting -= 1
    (@elapsed, @head_start) = (0.0, 0.0)
    sound.gust()
  }
}
