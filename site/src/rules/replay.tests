import ./campaign { levels }
import ./chart { read_gusts }
import ./game { play }
import ./lightning { next_flash }
import ./plume { Gust, Wind }

fn game_at(volcano: Int, gusts: Str) -> Game {
  play(levels[volcano - 1].puzzle().plume, read_gusts(gusts))
}

// The replay's step and plume as they are now, and after each move until it stops.
fn follow(edit replay: Replay, move: Move) -> List<(Step, Plume)> {
  var seen: List<(Step, Plume)> = [(replay.step, replay.plume())]
  while replay.can_move(move) {
    replay.move(move)
    seen.push((replay.step, replay.plume()))
  }

  seen
}

test "a replay has the start, and a step for each bolt and each rest" {
  (volcano, gusts, steps) = each((8, "2L 4L 2L", 10), (7, "3R 2R", 12), (2, "1R 1L", 3))
  var replay = Replay.from_start(game_at(volcano, gusts))
  expect follow(edit replay, :next_step).size == steps
}

test "a bolt's costs are those that it met, with the last bolt's channel free" {
  var replay = Replay.from_last_gust(game_at(8, "2L 4L 2L"))
  replay.move(:next_step)
  flash = replay.flash() else panic("it's at a rest")
  expect flash.bolt.path == [22, 13, 14, 15, 7, 8] and flash.costs() == [0, 0, 0, 1, 3, 1]
  expect replay.chain_so_far() == 2 and replay.bolt_count() == 5
}

test "a move to a rest from a bolt goes to the rest on that side of it" {
  (move, gusts) = each((Move.previous_rest, 2), (Move.next_rest, 3))
  var replay = Replay.from_last_gust(game_at(8, "2L 4L 2L"))
  replay.move(:next_step)
  replay.move(move)
  expect replay.is_at_rest() and replay.step.gusts == gusts
}

test "the steps of any game, in either direction, are the plumes met in playing it" (
  level: u8,
  winds: List<(u8, Wind)>,
) {
  start = levels[level % 16].puzzle().plume
  game = play(start, winds.map(((layer, wind)) => Gust { layer: layer % 6, wind }))
  var now = copy start, plumes: List<Plume> = [start], rests: List<Plume> = [start]
  for gust in game.gusts() {
    now = now.blown(gust)
    while next_flash(now) is some(flash) {
      plumes.push(now)
      now = flash.after
    }

    now = now.cooled()
    plumes.push(now)
    rests.push(now)
  }

  for (forth, back, expected) in [
    (Move.next_step, Move.previous_step, plumes),
    (Move.next_rest, Move.previous_rest, rests),
  ] {
    var replay = Replay.from_start(game)
    seen = follow(edit replay, forth)
    expect seen.map(((_, plume)) => plume) == expected
    expect follow(edit replay, back) == seen.reversed() and replay.game == game
  }
}
