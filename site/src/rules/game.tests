import random
import ./campaign { levels }
import ./chart { read_gusts, read_plume }
import ./lightning { next_flash }

const two_apart = read_plume("""
  +1  .  .  .  .  .  .  .  .
     .  . -1  .  .  .  .  .  .
  """)

test "a game has a score once it's clear, and takes no more gusts" {
  expect play(two_apart, read_gusts("2L")).score() is none
  expect play(two_apart, read_gusts("2L 1R 1R 1R")).score() == Score { gusts: 2, finale: 1 }
}

test "a gust on a layer that isn't there is refused, and costs no turn" {
  var game = Game(two_apart)
  expect not game.blow(Gust { layer: 2, wind: :left })
  expect game == Game(two_apart)
}

test "taking back a gust gives the game from before it, as far as the start" {
  level = each(levels).puzzle()
  gusts = level.solution.gusts
  var game = play(level.plume, gusts)
  for count in reverse 0..gusts.size {
    expect game.take_back()
    expect game == play(level.plume, gusts[..count])
  }

  expect not game.take_back()
}

test "keeping the first gusts gives the game that only they would have" {
  level = each(levels).puzzle()
  gusts = level.solution.gusts
  for count in 0..=gusts.size {
    var game = play(level.plume, gusts)
    game.keep_first(count)
    expect game == play(level.plume, gusts[..count])
  }
}

test "a medal is earned by matching par" {
  par = Score { gusts: 3, finale: 5 }
  expect Medal.all.all(medal => par.earns(medal, par))
  expect Medal.all.map(medal => Score { gusts: 4, finale: 6 }.earns(medal, par))
    == [true, false, true]
  expect Medal.all.map(medal => Score { gusts: 3, finale: 4 }.earns(medal, par))
    == [true, true, false]
}

test "pockets in one layer are stranded, unless wrapping round would bring them together" {
  expect is_stranded(read_plume("+1 . . . . . . -1 ."))
  expect not is_stranded(read_plume("+1 . . . . . . . -1"))
}

test "weak pockets two layers apart are stranded, unless something is hot" {
  var far = read_plume("""
    +1  .  .  .  .  .  .  .  .
       .  .  .  .  .  .  .  .  .
    -1  .  .  .  .  .  .  .  .
    """)
  expect is_stranded(far)
  far.heat[12] = 1
  expect not is_stranded(far)
}

test "one pair that can meet is enough, and a clear plume has nothing to strand" {
  expect is_stranded(read_plume("+1 +1 # -1 . . -1 # ."))
  expect not is_stranded(read_plume("+1 +2 . -1 . . -1 # ."))
  expect not is_stranded(read_plume(". . # . . . . # ."))
}

// Whether a bolt fires in any of the positions that this layer and those below it can be blown to.
fn can_be_blown_together(plume: Plume, layer: Size) -> Bool {
  if layer == plume.layer_count() { return next_flash(plume) is not none }
  var now = copy plume
  for _ in 0..9 {
    if can_be_blown_together(now, layer + 1) { return true }
    now = now.blown(Gust { layer, wind: :left })
  }

  false
}

test "in thin ash, several pockets are called stranded just when no gusts can join any" (
  seed: u16,
) {
  var rng = random.new(seed), start = read_plume("+1 +1 -1 -1" + " .".repeat(23))
  rng.shuffle(edit start.charges)
  expect is_stranded(start) == not can_be_blown_together(start, 0)
}
