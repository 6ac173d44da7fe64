// The game that's being played.
import extra/undo { History }
import ./kept
import ./playback
import ./progress
import ./rules/campaign { levels }
import ./rules/drag { Haul }
import ./rules/forge { Puzzle }
import ./rules/game { Game }
import ./visit
import ./watching

pub var puzzle = levels[0].puzzle()
pub var game = Game(@puzzle.plume)

// The games that Restart and Play from here have put aside, each with its own `cut_at`.
var put_aside = History<(Game, Size)>.new()

// How many gusts were kept of the last of those. Undo returns to it once it's back at that many.
var cut_at: Size = 0

// Par, and a hint that's read from the known solution, are only true of the puzzle's own plume.
tested claim @game.start == @puzzle.plume

tested claim if watching.replay is some(replay) {
  replay.game.start == @puzzle.plume and (watching.is_sent or replay.game == @game)
}

pub live par = @puzzle.solution.score()
pub live can_blow = not @game.plume.is_clear() and not watching.is_open
pub live can_undo = not @game.turns.is_empty() or @put_aside.can_undo()

pub fn begin(take next: Puzzle, take next_game: Game) {
  @game = next_game
  @puzzle = next
  @put_aside.clear()
  @cut_at = 0
  watching.close()
  playback.skip()
}

pub fn blow(haul: Haul, already_moved: F64 = 0.0) {
  if watching.is_open { return }
  gusts = haul.blow_in(edit @game)
  if gusts == 0 { return }
  if visit.place is :volcano(index) and @game.score() is some(score) {
    progress.record(index, score)
  }

  keep_game()
  playback.start(gusts, already_moved)
}

pub fn take_back() {
  if watching.is_open { return }
  if @game.turns.size == @cut_at and @put_aside.can_undo() {
    var latest = (@game, @cut_at)
    @put_aside.undo(edit latest)
    (@game, @cut_at) = latest
  } else if not @game.take_back() {
    return
  }

  keep_game()
  playback.skip()
}

pub fn start_over() {
  if not watching.is_open and not @game.turns.is_empty() { cut_game(0) }
}

pub fn play_from_here() {
  gusts = watching.gusts_to_play_from else return
  watching.close()
  cut_game(gusts)
}

// This is a step like any other, so Undo brings the game back.
fn cut_game(gusts: Size) {
  @put_aside.record((@game, @cut_at))
  @cut_at = gusts
  @game.keep_first(gusts)
  keep_game()
  playback.skip()
}

fn keep_game() {
  kept.keep(visit.place, @game)
  progress.save_held()
}
