// Puts a frame of the game in play together, from the back to the front. A replay's is in
// step_scene.stet.
import browser
import ../rules/drag { Drag }
import ../rules/game { Game }
import ../rules/lightning { Bolt, Turn }
import ../rules/plume { Plume }
import ./board { Board, Scenery }
import ./bolts
import ./guides
import ./layout { Layout }
import ./paint { Pen }
import ./timetable { Playhead, long_ago }

pub data Scene {
  layout: Layout,
  // The game's turns and its plume, as far as the playhead has got.
  turns: [Turn],
  plume: read Plume,
  playhead: Playhead,
  // How many cells the layer had been dragged beyond where the playhead's gust found it.
  head_start: F64,
  // The clock for the smoke and the sparks.
  seconds: F64,
  // For people who ask for less motion, bolts appear without a blaze.
  is_gentle: Bool,
  drag: Drag?,
  forecast: read Game?,
  probe: Bolt?,
  close_calls: [Bolt],
}

pub fn Scene.draw(self, pen: Pen, scenery: Scenery) {
  slides = List.filled_by(@plume.layer_count(), layer => @slide_of(layer))
  board = Board { layout: @layout, plume: @plume, turns: @turns, slides, seconds: @seconds }
  daylight = @playhead.daylight()
  board.draw_backdrop(pen, scenery, daylight)
  if daylight < 1.0 {
    pen.global_alpha = 1.0 - daylight
    board.draw_ash(pen, scenery)
    board.draw_hot_cells(pen, has_dots: true, cell => @opacity_of_heat(cell))
    board.draw_channels(pen, @playhead.bolts_fired())
    @draw_unfired_bolts(pen)
    board.draw_pockets(pen)
    pen.global_alpha = 1
  }

  @draw_chain(pen)
  if @probe is some(bolt) { guides.draw_probe(pen, @layout, @plume, bolt) }
}

// How many cells to the right of its place a layer is drawn.
fn Scene.slide_of(self, layer: Int) -> F64 {
  if @drag is some(held) and held.layer == layer { return held.slide_within(@forecast) }
  turn = @playhead.turn else return 0.0
  if turn.gust.layer != layer { return 0.0 }
  -F64(turn.gust.wind.step) * (1.0 - @head_start) * (1.0 - @playhead.slid())
}

// A new hot cell comes into view as its lightning fades.
fn Scene.opacity_of_heat(self, cell: Size) -> F64 {
  is_new = @playhead.turn is some(turn) and turn.blown.heat[cell] == 0
  if is_new { 1.0 - @playhead.afterglow() } else { 1.0 }
}

fn Scene.draw_unfired_bolts(self, pen: Pen) {
  if @forecast is some(ahead) { guides.draw_forecast(pen, @layout, ahead.turns) }
  if @drag is not none or @is_gentle or not @playhead.is_past_chain() { return }
  for bolt in @close_calls { bolts.draw_feelers(pen, @layout, bolt, @seconds) }
}

fn Scene.draw_chain(self, pen: Pen) {
  turn = @playhead.turn else return
  afterglow = @playhead.afterglow()
  if afterglow <= 0.0 { return }
  var strikes = List<bolts.Strike>()
  for bolt, flash in turn.chain[..@playhead.bolts_fired()] {
    age = if @is_gentle { long_ago } else { @playhead.age_of(bolt) }
    strikes.push(bolts.Strike { flash, age })
  }

  bolts.draw_chain(pen, @layout, strikes, afterglow)
}
