import ./solver { solve }

fn forged(seed: Int, recipe: Recipe) -> Puzzle {
  var forge = Forge(seed, recipe)
  loop {
    if forge.step() is some(puzzle) { return puzzle }
  }
}

const small = Recipe { layers: 4, gusts: 2, max_pockets: 8, min_finale: 3 }

test "a forged plume starts calm, meets its recipe, and has no quicker win" {
  puzzle = forged(each(0..12), small)
  expect next_flash(puzzle.plume) is none
  expect puzzle.plume.charges.count(charge => charge != 0) <= 8
  expect play(puzzle.plume, puzzle.solution.gusts).score() == puzzle.solution.score()
  expect puzzle.solution.gusts.size == 2 and puzzle.solution.finale >= 3
  expect solve(puzzle.plume, 1) is none
}

test "a seed always gives the same plume" {
  expect forged(7, small) == forged(7, small)
  expect forged(7, small) != forged(8, small)
}
