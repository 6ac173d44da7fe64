// An unfinished game as text. Only its gusts are written down, and it's resumed by playing them
// again.
import json { Json }
import ./game { Game }
import ./plume { Gust, Plume }

data Record { gusts: List<Gust> }
Record is Json { is_saved = true }

spec fn is_unfinished(game: Game) -> Bool { not game.turns.is_empty() and game.score() is none }

// There's nothing to keep of a game that hasn't begun, or is won.
pub fn write_down(game: Game) -> Text? {
  claim (result is not none) == is_unfinished(game)

  if game.turns.is_empty() or game.plume.is_clear() { return none }
  json.encode(Record { gusts: game.gusts() })
}

// Returns none if the text is damaged, blows a layer that the plume lacks, or would clear it.
pub fn resume(start: Plume, text: Str) -> Game? {
  // Whatever the text holds, it's never played in part, and never wins.
  claim if result is some(game) {
    game.start == start
      and game.score() is none
      and json.try_decode<Record>(text)?.gusts == game.gusts()
  }

  record = try json.try_decode<Record>(text)
  var game = Game(start)
  for gust in record.gusts {
    if not game.blow(gust) or game.plume.is_clear() { return none }
  }

  game
}

// Every unfinished game comes back just as it was, with each turn and each bolt.
pub proof fn comes_back_the_same(game: Game) {
  claim if write_down(game) is some(text) { resume(game.start, text) == game }
}
