// The replay that's being watched. It has a game of its own, and can't change the player's.
import ./rules/replay { Move, Replay }

pub var replay: Replay? = none
pub live is_open = @replay is not none

pub fn open(take next: Replay) { @replay = next }

pub fn close() { @replay = none }

pub fn can_move(move: Move) -> Bool { @replay is some(replay) and replay.can_move(move) }

pub fn move(move: Move) {
  if edit @replay is some(replay) { replay.move(move) }
}
