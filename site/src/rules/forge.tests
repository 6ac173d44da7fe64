import crc
import ./solver { solve }

fn forged(seed: Int, recipe: Recipe) -> Puzzle {
  var forge = Forge(seed, recipe)
  loop {
    if forge.step() is some(puzzle) { return puzzle }
  }
}

const small = Recipe { layers: 4, gusts: 2, max_pockets: 8, min_finale: 3 }

test "a forged plume starts calm, meets its recipe, and has no quicker win" {
  puzzle = forged(each(0..12), small)
  expect next_flash(puzzle.plume) is none
  expect puzzle.plume.charges.count(charge => charge != 0) <= 8
  expect play(puzzle.plume, puzzle.solution.gusts).score() == puzzle.solution.score()
  expect puzzle.solution.gusts.size == 2 and puzzle.solution.finale >= 3
  expect solve(puzzle.plume, 1) is none
}

test "a seed always gives the same plume" {
  expect forged(7, small) == forged(7, small)
  expect forged(7, small) != forged(8, small)
}

test "a wild plume starts calm and in balance, and its par can be met but not beaten" {
  set_time_limit(120s)
  puzzle = forged(each(100..112), wild_recipe)
  (start, par) = (puzzle.plume, puzzle.solution.score())
  expect start.layer_count() == 5 and next_flash(start) is none
  expect start.charges.sum() == 0 and start.charges.count(charge => charge != 0) <= 11
  for cell, charge in start.charges { expect charge == 0 or start.ash[cell] == :thin }
  expect par.gusts == 3 and par.finale >= 5
  expect play(start, puzzle.solution.gusts).score() == par
  expect solve(start, 3).map(best => best.score()) == par
}

// The rest of this file pins the plumes that the first release gave. If one of these tests fails,
// shared links would now lead to other puzzles, so mend the code and leave the pins alone.

test "wild plume 1 never changes" {
  set_time_limit(120s)
  puzzle = forged(1, wild_recipe)
  expect puzzle.solution.finale == 8
  expect puzzle.plume == read_plume("""
    #   .   .   .   .   #   #   #   #
      -4  #   -1  -1  #   .   .   +3  +4
    #   #   #   -1  .   #   #   #   +3
      #   #   .   .   #   -1  #   #   .
    #   -3  #   -1  #   #   #   #   +2
    """)
}

test "the last wild plume never changes" {
  set_time_limit(120s)
  puzzle = forged(u32.max_value(), wild_recipe)
  expect puzzle.solution.finale == 7
  expect puzzle.plume == read_plume("""
    -1  -1  #   #   .   #   -1  .   -2
      #   #   +1  +2  #   #   .   -1  -1
    .   -1  #   .   #   .   #   #   #
      .   .   #   #   .   #   #   .   #
    .   .   #   #   .   .   +3  +2  #
    """)
}

fn checksum(puzzle: Puzzle) -> u32 {
  var text = ""
  for cell, charge in puzzle.plume.charges { text.add("{charge}{puzzle.plume.ash[cell].name} ") }
  crc.crc32(0, "{text}{puzzle.solution.gusts.size} {puzzle.solution.finale}")
}

const first_checksums: List<u32> = [
  0xa2eea5dc, 0xf3691177, 0x63224e02, 0x60adbfdd, 0xe90dfe74, 0x1afa1020, 0x08f64e43, 0xf924b309,
  0x8cf707a2, 0x681859d7, 0x309e37ed, 0xc4b92944, 0x256d9d39, 0x59f5b7df, 0x9628a2ed, 0x87a57414,
]

test "the first sixteen wild plumes never change, and nor do their pars" {
  set_time_limit(120s)
  number = each(0..first_checksums.size)
  expect checksum(forged(number, wild_recipe)) == first_checksums[number]
}

// None of the plumes above would notice if the penalty for a shortcut fell from 40 to 35.
test "wild plume 40 never changes" {
  set_time_limit(120s)
  expect checksum(forged(40, wild_recipe)) == 0x730979dd
}
