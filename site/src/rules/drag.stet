// What a drag of a layer asks for, and what letting go of it does.
import ./game { Game, play }
import ./plume { Gust }

const longest_drag = 4

// For its first cell a layer moves faster than the pointer, so that a short flick is enough.
const flick_gain = 1.5

// A layer that's let go before it has moved this share of a cell springs back.
const least_gust = 0.7

// `offset` is how far the pointer is to the right of where it was pressed, in cell widths. A drag
// is a swipe at first, and is then held.
pub data Drag { layer: Size, offset: F64 = 0.0, is_swipe: Bool = true }

// How many cells to the right the layer has gone.
pub fn Drag.slide(self) -> F64 {
  if not @is_swipe and @offset.abs() > 1.0 {
    @offset.clamp(-F64(longest_drag), F64(longest_drag))
  } else {
    (flick_gain * @offset).clamp(-1.0, 1.0)
  }
}

// One gust, blown once for each of these cells.
pub data Haul { gust: Gust, cells: Size = 1 }

// Returns none if the layer would spring back.
pub fn Drag.haul(self) -> Haul? {
  distance = @slide().abs()
  if distance < least_gust { return none }
  cells = try distance.round().to_int(1, longest_drag)
  Haul { gust: Gust { layer: @layer, wind: if @offset < 0.0 { :left } else { :right } }, cells }
}

// The turns that `blow_in` would add to this game, as a game of their own.
pub fn Haul.forecast(self, game: Game) -> Game { play(game.plume, List.filled(@cells, @gust)) }

// Returns how many gusts it cost, which is fewer than its cells if one of them clears the plume.
pub fn Haul.blow_in(self, edit game: Game) -> Size {
  for blown in 0..@cells {
    if not game.blow(@gust) { return blown }
  }

  @cells
}
