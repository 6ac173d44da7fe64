// A game as it's written in a link, where "2L4R" blows layer 2 left and then layer 4 right.
import ./game { Game, plume_at, same_gusts_give_same_turns }
import ./plume { Gust, Plume, Wind }

pub const most_gusts = 200

spec fn spells_gust(text: Str, at: Int, gust: Gust) -> Bool {
  gust.layer < 9
    and text[2 * at] == '1' + gust.layer
    and text[2 * at + 1] == if gust.wind == :left { 'L' } else { 'R' }
}

// The text has this game's gusts and nothing else, and there are from 1 to 200 of them.
spec fn spells(text: Str, start: Plume, game: Game) -> Bool {
  game.start == start
    and 1 <= game.turns.size <= 200
    and text.size == 2 * game.turns.size
    and (every at, turn in game.turns { spells_gust(text, at, turn.gust) })
}

// Returns none if the game hasn't begun, or is too long to share.
pub fn write_link(game: Game) -> Text? {
  require game.start.layer_count() <= 9
  claim (result is none) == (game.turns.is_empty() or game.turns.size > 200)
  claim if result is some(text) { spells(text, game.start, game) }

  if game.turns.is_empty() or game.turns.size > most_gusts { return none }
  var text = ""
  for turn in game.turns {
    text.push(u8('1' + turn.gust.layer))
    text.push(if turn.gust.wind == :left { 'L' } else { 'R' })
  }

  text
}

fn read_gust(digit: u8, letter: u8) -> Gust? {
  if digit is not '1'..='9' or letter is not 'L' | 'R' { return none }
  Gust { layer: digit - '1', wind: if letter == 'L' { Wind.left } else { Wind.right } }
}

// Returns none if the gusts are malformed, none or too many, or if the game refuses any of them.
pub fn read_link(start: Plume, text: Str) -> Game? {
  // Whatever the text holds, it's never played in part.
  claim if result is some(game) { spells(text, start, game) }

  // A friend gets just the game that was shared, with each turn and each bolt.
  claim every sent: Game {
    if spells(text, start, sent) { result == sent }
  }

  if text.size % 2 != 0 or not (1 <= text.size / 2 <= most_gusts) { return none }
  var game = Game(start)
  for at in 0..text.size / 2 {
    invariant game.start == start and game.turns.size == at
    invariant every i, turn in game.turns { spells_gust(text, i, turn.gust) }

    prove every sent: Game {
      if spells(text, start, sent) { game.plume == plume_at(start, sent.turns, at) }
    } by {
      if spells(text, start, sent) { same_gusts_give_same_turns(game, sent, at) }
    }

    gust = try read_gust(text[2 * at], text[2 * at + 1])
    if not game.blow(gust) { return none }
  }

  prove every sent: Game {
    if spells(text, start, sent) { game == sent }
  } by {
    if spells(text, start, sent) { same_gusts_give_same_turns(game, sent, game.turns.size) }
  }

  game
}
