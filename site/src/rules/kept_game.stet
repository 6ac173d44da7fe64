// An unfinished game as text. Only its gusts are written down, and it's resumed by playing them
// again.
import json { Json }
import ./game { Game, same_gusts_give_same_turns }
import ./plume { Gust, Plume }

data KeptGame { gusts: List<Gust> }
KeptGame is Json { is_saved = true }

// The text lists just this game's gusts, and they don't win it.
spec fn describes(text: Str, start: Plume, game: Game) -> Bool {
  game.start == start
    and game.score() is none
    and any kept: KeptGame { json.means(text, kept) and kept.gusts == game.gusts() }
}

// There's nothing to keep of a game that hasn't begun, or is won.
pub fn write_down(game: Game) -> Text? {
  claim (result is none) == (game.turns.is_empty() or game.score() is not none)
  claim if result is some(text) { describes(text, game.start, game) }

  if game.turns.is_empty() or game.plume.is_clear() { return none }
  json.encode(KeptGame { gusts: game.gusts() })
}

// Returns none if the text is damaged, blows a layer that the plume lacks, or would clear it.
pub fn resume(start: Plume, text: Str) -> Game? {
  // Whatever the text holds, it's never played in part, and never wins.
  claim if result is some(game) { describes(text, start, game) }

  // A game that was written down comes back just as it was, with each turn and each bolt.
  claim every left: Game {
    if describes(text, start, left) { result == left }
  }

  kept = try json.try_decode<KeptGame>(text)
  prove every left: Game {
    if describes(text, start, left) { left.gusts() == kept.gusts }
  }

  var game = Game(start)
  for count, gust in kept.gusts {
    invariant game.start == start and game.gusts() == kept.gusts[..count]

    is_taken = game.blow(gust)

    // The game that was left met this same plume, took this gust, and wasn't won by it.
    prove every left: Game {
      if describes(text, start, left) { is_taken and not game.plume.is_clear() }
    } by {
      if describes(text, start, left) { same_gusts_give_same_turns(game, left, game.turns.size) }
    }

    if not is_taken or game.plume.is_clear() { return none }
  }

  prove every left: Game {
    if describes(text, start, left) { game == left }
  } by {
    if describes(text, start, left) { same_gusts_give_same_turns(game, left, game.turns.size) }
  }

  game
}
