// Why a forecast comes true: what a gust does depends only on the plume that it finds.
part of drag

// A game goes on from any rest just as a new one from that plume would.
proof fn goes_on_alike(game: Game, rest: Size, ahead: Game, count: Size) {
  require rest + count <= game.turns.size and count <= ahead.turns.size
  require ahead.start == plume_at(game.start, game.turns, rest)
  require every i in 0..count { game.turns[rest + i].gust == ahead.turns[i].gust }
  claim every i in 0..count { game.turns[rest + i] == ahead.turns[i] }

  if count == 0 { return }
  goes_on_alike(game, rest, ahead, count - 1)
  one_chain_is_lawful(game.turns[rest + count - 1], ahead.turns[count - 1])
}

// Two games that each blow one haul from the same plume stop after the same gust.
proof fn stops_alike(game: Game, rest: Size, ahead: Game, haul: Haul) {
  require rest <= game.turns.size <= rest + haul.cells and ahead.turns.size <= haul.cells
  require ahead.start == plume_at(game.start, game.turns, rest)
  require every i in rest..game.turns.size { game.turns[i].gust == haul.gust }
  require every turn in ahead.turns { turn.gust == haul.gust }
  require game.turns.size == rest + haul.cells or game.plume.is_clear()
  require ahead.turns.size == haul.cells or ahead.plume.is_clear()
  claim game.turns[rest..] == ahead.turns and game.plume == ahead.plume

  count = min(game.turns.size - rest, ahead.turns.size)
  goes_on_alike(game, rest, ahead, count)

  // Neither can go on from where the other found the plume clear.
  prove plume_at(game.start, game.turns, rest + count) == plume_at(ahead.start, ahead.turns, count)
}
