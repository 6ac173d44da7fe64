import ./campaign { levels }
import ./chart { read_gusts, read_plume }

const two_apart = read_plume("""
  +1  .  .  .  .  .  .  .  .
     .  . -1  .  .  .  .  .  .
  """)

test "a game has a score once it's clear, and takes no more gusts" {
  expect play(two_apart, read_gusts("2L")).score() is none
  expect play(two_apart, read_gusts("2L 1R 1R 1R")).score() == Score { gusts: 2, finale: 1 }
}

test "a gust on a layer that isn't there is refused, and costs no turn" {
  var game = Game(two_apart)
  expect not game.blow(Gust { layer: 2, wind: :left })
  expect game == Game(two_apart)
}

test "taking back a gust gives the game from before it, as far as the start" {
  level = each(levels).puzzle()
  gusts = level.solution.gusts
  var game = play(level.plume, gusts)
  for count in reverse 0..gusts.size {
    expect game.take_back()
    expect game == play(level.plume, gusts[..count])
  }

  expect not game.take_back()
}

test "keeping the first gusts gives the game that only they would have" {
  level = each(levels).puzzle()
  gusts = level.solution.gusts
  for count in 0..=gusts.size {
    var game = play(level.plume, gusts)
    game.keep_first(count)
    expect game == play(level.plume, gusts[..count])
  }
}

test "a medal is earned by matching par" {
  par = Score { gusts: 3, finale: 5 }
  expect Medal.all.all(medal => par.earns(medal, par))
  expect Medal.all.map(medal => Score { gusts: 4, finale: 6 }.earns(medal, par))
    == [true, false, true]
  expect Medal.all.map(medal => Score { gusts: 3, finale: 4 }.earns(medal, par))
    == [true, true, false]
}
