// The game that's being played, and every change that the player can make to it.
import ./playback
import ./progress
import ./rules/campaign { levels }
import ./rules/cuts { Cuts }
import ./rules/drag { Haul }
import ./rules/forge { Puzzle }
import ./rules/game { Game }
import ./saving
import ./visit
import ./watching

pub var puzzle = levels[0].puzzle()
pub var game = Game(@puzzle.plume)
var cuts = Cuts()

// Par, and a hint that's read from the known solution, are only true of the puzzle's own plume.
tested claim @game.start == @puzzle.plume

tested claim if watching.replay is some(replay) {
  replay.game.start == @puzzle.plume and (watching.is_sent or replay.game == @game)
}

pub live par = @puzzle.solution.score()
pub live can_blow = not @game.plume.is_clear() and not watching.is_open
pub live can_undo = @cuts.can_undo(@game)

// The game is shown at rest, and the cuts of any earlier one are forgotten.
pub fn begin(take next: Puzzle, take next_game: Game) {
  @game = next_game
  @puzzle = next
  @cuts = Cuts()
  watching.close()
  playback.skip()
}

pub fn blow(haul: Haul, already_moved: F64 = 0.0) {
  if watching.is_open { return }
  gusts = haul.blow_in(edit @game)
  if gusts == 0 { return }
  if visit.place is :volcano(index) and @game.score() is some(score) {
    progress.add_win(index, score)
  }

  saving.save_change(visit.place, @game)
  playback.start(gusts, already_moved)
}

pub fn undo() {
  if watching.is_open or not @cuts.undo(edit @game) { return }
  saving.save_change(visit.place, @game)
  playback.skip()
}

pub fn start_over() {
  if not watching.is_open and not @game.turns.is_empty() { cut_game(0) }
}

pub fn play_from_here() {
  gusts = watching.gusts_to_play_from else return
  watching.close()
  cut_game(gusts)
}

fn cut_game(gusts: Size) {
  @cuts.cut(edit @game, gusts)
  saving.save_change(visit.place, @game)
  playback.skip()
}
