// What a drag of a layer asks for, and what letting go of it does.
import ./game { Game, play, plume_at }
import ./grid { column_of, columns, layer_of }
import ./lightning { one_chain_is_lawful }
import ./plume { Gust }

part proofs/drag

const longest_drag = 4

// For its first cell a layer moves faster than the pointer, so that a short flick is enough.
const flick_gain = 1.5

// A layer that's let go before it has moved this share of a cell springs back.
const least_gust = 0.7

// One gust, blown once for each of these cells.
pub data Haul { gust: Gust, cells: Size = 1 }

spec fn carried(gust: Gust, cells: Int, cell: Size) -> Int {
  if layer_of(cell) != gust.layer { return cell }
  gust.layer * columns + (column_of(cell) + cells * gust.wind.step).floor_mod(columns)
}

// The turns that `blow_in` would add to this game, as a game of their own.
pub fn Haul.forecast(self, game: Game) -> Game { play(game.plume, List.filled(@cells, @gust)) }

// Returns how many gusts it cost, which is fewer than its cells if one of them clears the plume.
pub fn Haul.blow_in(self, edit game: Game) -> Size {
  spec before = old game.turns.size
  claim game.start == old game.start and game.turns[..before] == old game.turns
  claim game.turns.size == before + result and result <= @cells
  claim every turn in game.turns[before..] { turn.gust == @gust }
  claim result == @cells or game.plume.is_clear() or @gust.layer >= game.plume.layer_count()

  // The player pays for just the cells that the layer moved, and no other layer moves.
  claim every cell in 0..old game.plume.cell_count() {
    game.plume.ash[carried(@gust, result, cell)] == old game.plume.ash[cell]
  }

  // It adds just the turns of the forecast, with each bolt, and leaves just its plume.
  spec ahead = @forecast(old game)
  claim if @gust.layer < old game.plume.layer_count() {
    game.turns[before..] == ahead.turns and game.plume == ahead.plume
  }

  var blown: Size = 0
  while blown < @cells and game.blow(@gust) { blown += 1 }
  proof if @gust.layer < game.plume.layer_count() { stops_alike(game, before, ahead, self) }
  blown
}

// `offset` is how far the pointer is to the right of where it was pressed, in cell widths. A drag
// is a swipe at first, and is then held.
pub data Drag { layer: Size, offset: F64 = 0.0, is_swipe: Bool = true }

// How many cells to the right the pointer has taken the layer.
pub fn Drag.slide(self) -> F64 {
  if not @is_swipe and @offset.abs() > 1.0 {
    @offset.clamp(-F64(longest_drag), F64(longest_drag))
  } else {
    (flick_gain * @offset).clamp(-1.0, 1.0)
  }
}

// Where the layer is drawn, which is no farther than a gust of its forecast that clears the plume.
pub fn Drag.slide_within(self, forecast: read Game?) -> F64 {
  ahead = forecast else return @slide()
  if not ahead.plume.is_clear() { return @slide() }
  @slide().clamp(-F64(ahead.turns.size), F64(ahead.turns.size))
}

// Returns none if the layer would spring back.
pub fn Drag.haul(self) -> Haul? {
  claim if result is some(haul) {
    haul.gust.layer == @layer and 1 <= haul.cells <= if @is_swipe { 1 } else { 4 }
  }

  claim if not @is_swipe and 1.0 <= @offset.abs() <= 4.0 {
    result is some(haul) and (F64(haul.cells * haul.gust.wind.step) - @offset).abs() <= 0.5001
  }

  distance = @slide().abs()
  if distance < least_gust { return none }
  cells = try distance.round().to_int(1, longest_drag)
  Haul { gust: Gust { layer: @layer, wind: if @offset < 0.0 { :left } else { :right } }, cells }
}

// A layer that's held a whole number of cells away is drawn just where its last gust would leave
// it.
pub proof fn held_layer_fits_its_forecast(game: Game, gust: Gust, cells: Size) {
  require gust.layer < game.plume.layer_count() and 1 <= cells <= 4

  spec drag = Drag { layer: gust.layer, offset: F64(cells * gust.wind.step), is_swipe: false }
  spec ahead = Haul { gust, cells }.forecast(game)
  claim drag.haul() == Haul { gust, cells }
  claim drag.slide_within(ahead) == F64(ahead.turns.size * gust.wind.step)
}
