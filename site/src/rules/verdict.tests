import ./campaign { levels }
import ./chart { read_gusts }
import ./plume { Gust, Wind }

fn verdict_on(game: Game, par: Score, guess: [Gust] = []) -> Verdict {
  var judge = Judge(Standing { plume: game.plume, gusts: game.turns.size, par }, guess)
  loop {
    if judge.step() is some(verdict) { return verdict }
  }
}

test "a verdict counts the gusts that have been blown, whatever the guess" {
  (volcano, gusts, verdict) = each(
    (5, "", Verdict.par_and_finale),
    (5, "4R", Verdict.par_and_finale),
    (5, "2R", Verdict.par_alone),
    (5, "3L", Verdict.out_of_reach),
    (4, "1R 3L", Verdict.out_of_reach),
    (4, "1R 3L 3R 2L", Verdict.out_of_reach),
    (4, "1R 3L 1R", Verdict.clear),
    (13, "2R 3L", Verdict.par_and_finale),
  )
  puzzle = levels[volcano - 1].puzzle()
  game = play(puzzle.plume, read_gusts(gusts))

  // Some of these are right, some clear the plume with a short finale, and one does so past par.
  for guess in ["", "4R 2R", "2R 4R", "2R", "4R", "1R", "9L"] {
    expect verdict_on(game, puzzle.solution.score(), guess: read_gusts(guess)) == verdict
  }
}

// Checks this game and each that goes on from it within par, against the medals that they win.
// Returns the most that any wins: 0 without par, 1 for par alone, and 2 with the finale too.
fn check_from(game: Game, par: Score) -> Int {
  if game.score() is some(score) {
    expect verdict_on(game, par) == :clear
    return [score.earns(:few_gusts, par), score.earns(:grand_finale, par)].count(it => it)
  }

  var most = 0
  for layer in 0..if game.turns.size < par.gusts { game.plume.layer_count() } else { 0 } {
    for wind in Wind.all {
      var next = copy game
      next.blow(Gust { layer, wind })
      most = max(most, check_from(next, par))
    }
  }

  expect verdict_on(game, par) == [Verdict.out_of_reach, :par_alone, :par_and_finale][most]
  most
}

test "at every rest within par, the verdict names the medals that playing on can win" {
  set_time_limit(120s)
  puzzle = each(levels[..10]).puzzle()
  expect check_from(Game(puzzle.plume), puzzle.solution.score()) == 2
}
