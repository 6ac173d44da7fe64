// The game that's being played, and how much of its last turn has been shown.
import extra/undo { History }
import ./picture/replay { long_ago }
import ./rules/campaign { levels }
import ./rules/game { Game }
import ./rules/plume { Gust }

pub var puzzle = levels[0].puzzle()
pub var game = Game(@puzzle.plume)
var history = History<Game>.new()

// Seconds since the last gust.
pub var elapsed = long_ago

pub live par = @puzzle.solution.score()
pub live shown = replay.plume_at(@game, @elapsed)
pub live is_settled = @elapsed >= replay.end_time(@game)
pub live can_undo = @history.can_undo()

// A gust that comes during a replay cuts it short, so the player never has to wait.
pub fn blow(gust: Gust) {
  before = copy @game
  if not @game.blow(gust) { return }
  @history.record(before)
  play_turn()
}

pub fn take_back() {
  if @history.undo(edit @game) { skip_replay() }
}

// This is a step like any other, so Undo brings the game back.
pub fn start_over() {
  if @game.turns.is_empty() { return }
  @history.record(@game)
  @game = Game(@puzzle.plume)
  skip_replay()
}

fn skip_replay() {
  play_turn.stop()
  @elapsed = long_ago
}

action play_turn() {
  restart if running

  @elapsed = 0.0
  var last_frame = await Window.next_frame()
  while @elapsed < replay.end_time(@game) {
    now = await Window.next_frame()

    // A hidden tab gets no frames, and its replay waits for the player to come back.
    @elapsed += min(now - last_frame, 250.0) / 1000.0
    last_frame = now
  }

  @elapsed = long_ago
}
