// Why stranded pockets never meet: no bolt can join them, and a gust leaves them stranded.
part of stranded

// A step crosses at most one layer, and at most one cell's width.
proof fn steps_are_short(cell_count: Size, path: [Size], from: Size, to: Size) {
  require is_path(cell_count, path, from, to)
  claim (grid.layer_of(from) - grid.layer_of(to)).abs() < path.size
  claim (grid.indent_of(from) - grid.indent_of(to)).abs() <= 2 * (path.size - 1)

  if path.size > 1 { steps_are_short(cell_count, path[1..], path[1], to) }
}

proof fn no_cell_is_free(resistances: [Resistance], path: [Size]) {
  require every resistance in resistances { resistance >= 1 }
  require every cell in path { cell < resistances.size }
  claim cost_of(resistances, path) >= path.size

  if path.size > 0 { no_cell_is_free(resistances, path[1..]) }
}

proof fn flashing_is_not_stranded(flash: Flash) {
  claim not is_cold_and_apart(flash.before)

  if not is_cold_and_apart(flash.before) { return }
  bolt = flash.bolt
  steps_are_short(flash.before.cell_count(), bolt.path, bolt.from, bolt.to)
  no_cell_is_free(flash.before.resistances(), bolt.path)
  prove fewest_cells(bolt.from, bolt.to) <= bolt.path.size
}

// The cell whose ash a gust brings to this one.
spec fn upwind(gust: Gust, cell: Size) -> Int {
  Gust { ..gust, wind: if gust.wind == :left { :right } else { :left } }.carries(cell)
}

proof fn comes_from_upwind(plume: Plume, gust: Gust, cell: Size) {
  require gust.layer < plume.layer_count() and cell < plume.cell_count()
  claim 0 <= upwind(gust, cell) < plume.cell_count()
  claim plume.blown(gust).charges[cell] == plume.charges[upwind(gust, cell)]
}

proof fn gust_leaves_stranded(plume: Plume, gust: Gust, blown: Plume) {
  require is_cold_and_apart(plume) and gust.layer < plume.layer_count()
  require blown == plume.blown(gust)
  claim is_cold_and_apart(blown)

  prove every from in 0..blown.cell_count() {
    every to in 0..blown.cell_count() { are_apart(blown, from, to) }
  } by {
    // One end was there before the gust.
    comes_from_upwind(plume, gust, from)

    // So was the other, and they were apart then.
    comes_from_upwind(plume, gust, to)

    // Pockets keep to their layers, and two in one layer move together.
    prove fewest_cells(from, to) == fewest_cells(upwind(gust, from), upwind(gust, to))
  }
}

proof fn stays_stranded(game: Game, count: Size) {
  require is_cold_and_apart(game.start) and count <= game.turns.size
  claim is_cold_and_apart(plume_at(game.start, game.turns, count))
  claim every i in 0..count { game.turns[i].chain.is_empty() }

  if count == 0 { return }
  stays_stranded(game, count - 1)
  turn = game.turns[count - 1]
  gust_leaves_stranded(plume_at(game.start, game.turns, count - 1), turn.gust, turn.blown)
  if turn.chain.first() is some(flash) { flashing_is_not_stranded(flash) }
}
