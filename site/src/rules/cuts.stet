// Restart and Play from here cut a game short. Undo takes back the gusts since the latest cut, and
// then the cut itself.
import ./game { Game }

// Beyond this many, the oldest cut is forgotten.
const most_cuts = 1000

// A game as it was before it was cut, and how many of its gusts were kept.
data Cut { whole: Game, gusts_kept: Size }

// The oldest comes first.
pub type Cuts { made: List<Cut> = [] }

pub fn Cuts.new() -> Cuts { Cuts {} }

pub fn Cuts.cut(edit self, edit game: Game, gusts_kept: Size) {
  require gusts_kept <= game.turns.size
  claim game.start == old game.start and game.turns == old game.turns[..gusts_kept]
  claim @made.last() == Cut { whole: old game, gusts_kept }

  if @made.size == most_cuts { _ = @made.remove(0) }
  @made.push(Cut { whole: game, gusts_kept })
  game.keep_first(gusts_kept)
}

pub fn Cuts.can_undo(self, game: Game) -> Bool { not game.turns.is_empty() or not @made.is_empty() }

// Returns false if there's nothing to undo.
pub fn Cuts.undo(edit self, edit game: Game) -> Bool {
  is_as_cut = @made.last()?.gusts_kept == game.turns.size
  if not is_as_cut { return game.take_back() }
  game = @made.remove(@made.size - 1).whole
  true
}
