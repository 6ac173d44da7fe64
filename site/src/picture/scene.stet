// Puts one frame together, from the back to the front.
import browser
import ../rules/drag { Drag }
import ../rules/game { Game }
import ../rules/grid { column_of, columns, layer_of }
import ../rules/lightning { Bolt, Turn }
import ../rules/plume { Plume }
import ../rules/replay { Replay }
import ./bolts
import ./cells
import ./clouds
import ./eruption
import ./geometry { Point }
import ./guides
import ./landscape
import ./layout { Layout }
import ./paint { Pen, prepaint, stamp }
import ./timetable { Playhead }

const cloud_varieties = 11

// A cloud's sprite is wider than its cell, so that neighbors merge into a bank.
const cloud_size = 1.56

// All that a frame shows.
pub data Scene {
  layout: Layout,
  // The game's turns, as far as the one that's being shown.
  played: [Turn],
  // If there's a replay, its step is drawn in the game's place.
  replay: read Replay?,
  // The plume as far as the lightning or the replay has got.
  plume: read Plume,
  playhead: Playhead,
  // How many cells the layer had been dragged beyond where that gust found it.
  head_start: F64,
  // The clock for the smoke and the sparks.
  seconds: F64,
  // For people who ask for less motion, bolts appear without a blaze.
  is_gentle: Bool,
  drag: Drag?,
  forecast: read Game?,
  probe: Bolt?,
  close_calls: [Bolt],
}

// The parts that are slow to paint, and that change only with the layout.
pub type Scenery {
  night: HTMLCanvasElement,
  morning: HTMLCanvasElement,
  smoke: HTMLCanvasElement,
  clouds: List<HTMLCanvasElement>,
}

pub fn Scenery.new(layout: Layout, sharpness: F64) -> Scenery {
  (width, height) = (layout.width, layout.height)
  cloud_pixels = cloud_size * layout.pitch * sharpness
  Scenery {
    night: prepaint(width, height, sharpness, pen => landscape.draw_night(pen, layout)),
    morning: prepaint(width, height, sharpness, pen => landscape.draw_morning(pen, layout)),
    smoke: eruption.smoke_puff(),
    clouds: List.filled_by(cloud_varieties, variety => clouds.thick_cloud(variety, cloud_pixels)),
  }
}

pub fn Scene.draw(self, pen: Pen, scenery: Scenery) {
  if @replay is some(replay) { return @draw_step(pen, scenery, replay) }
  daylight = @playhead.daylight()
  @draw_backdrop(pen, scenery, daylight)
  if daylight < 1.0 {
    pen.global_alpha = 1.0 - daylight
    @draw_ash(pen, scenery)
    @draw_hot_cells(pen)
    @draw_channels(pen, @playhead.bolts_fired())
    @draw_unfired_bolts(pen)
    @draw_pockets(pen)
    pen.global_alpha = 1
  }

  @draw_chain(pen)
  if @probe is some(bolt) { guides.draw_probe(pen, @layout, @plume, bolt) }
}

// A step is always at night, since the morning would hide the ash of a plume that's clear.
fn Scene.draw_step(self, pen: Pen, scenery: Scenery, replay: Replay) {
  @draw_backdrop(pen, scenery, 0.0)
  @draw_ash(pen, scenery)
  for cell, heat in @plume.heat {
    if heat == 0 { continue }
    center = @layout.center_of(cell)
    bolts.draw_hot_cell(pen, center, @layout.pitch, heat, 1.0, has_dots: replay.is_at_rest())
  }

  // Earlier channels are dimmed, so that this step's bolt stands out.
  pen.global_alpha = if replay.is_at_rest() { 1.0 } else { 0.4 }
  @draw_channels(pen, replay.step.fired)
  pen.global_alpha = 1
  flash = replay.flash() else return @draw_pockets(pen)
  bolts.draw_chain(pen, @layout, [bolts.Strike { flash, age: timetable.long_ago }], 1.0)
  @draw_pockets(pen)
  guides.draw_costs(pen, @layout, flash)
}

// The turns that have led to what's shown.
fn Scene.turns(self) -> [Turn] {
  if @replay is some(replay) { replay.game.turns[..replay.step.gusts] } else { @played }
}

fn Scene.draw_backdrop(self, pen: Pen, scenery: Scenery, daylight: F64) {
  if daylight < 1.0 {
    pen.draw_image(scenery.night, 0, 0, @layout.width, @layout.height)
  }

  if daylight > 0.0 {
    pen.global_alpha = daylight
    pen.draw_image(scenery.morning, 0, 0, @layout.width, @layout.height)
    pen.global_alpha = 1
  }

  eruption.draw_eruption(pen, @layout, scenery.smoke, @seconds, 1.0 - daylight)
  landscape.draw_volcano(pen, @layout)
}

fn Scene.draw_ash(self, pen: Pen, scenery: Scenery) {
  for cell in 0..@plume.cell_count() {
    @draw_in_wind(pen, cell, center => cells.draw_thin_ash(pen, center, @layout.pitch))
  }

  for cell, ash in reverse @plume.ash {
    if ash == :thin { continue }
    variety = @first_cell_of(cell) % cloud_varieties
    size = cloud_size * @layout.pitch * (1.0 + 0.025 * (0.7 * @seconds + F64(variety)).sin())
    @draw_in_wind(pen, cell, center => stamp(pen, scenery.clouds[variety], center, size))
  }
}

fn Scene.draw_pockets(self, pen: Pen) {
  for cell, charge in @plume.charges {
    if charge == 0 { continue }
    @draw_in_wind(pen, cell, at => cells.draw_pocket(pen, at, @layout.pitch, charge, @seconds))
  }
}

fn Scene.draw_hot_cells(self, pen: Pen) {
  latest = @playhead.turn else return
  for cell, heat in @plume.heat {
    if heat == 0 { continue }

    // A new hot cell comes into view as its lightning fades.
    opacity = if latest.blown.heat[cell] > 0 { 1.0 } else { 1.0 - @playhead.afterglow() }

    bolts.draw_hot_cell(pen, @layout.center_of(cell), @layout.pitch, heat, opacity)
  }
}

fn Scene.draw_channels(self, pen: Pen, bolts_fired: Size) {
  recent = @turns()[max(0, @turns().size - 3)..]
  for i, turn in recent {
    seen = if i == recent.size - 1 { bolts_fired } else { turn.chain.size }
    for flash in turn.chain[..seen] {
      heat = flash.bolt.path.map(cell => @plume.heat[cell]).min() else 0
      if heat > 0 {
        bolts.draw_channel(pen, @layout, flash.bolt.path, 0.45 * F64(heat))
      }
    }
  }
}

fn Scene.draw_unfired_bolts(self, pen: Pen) {
  if @forecast is some(ahead) { guides.draw_forecast(pen, @layout, ahead.turns) }
  if @drag is not none or @is_gentle or not @playhead.is_past_chain() { return }
  for bolt in @close_calls { bolts.draw_feelers(pen, @layout, bolt, @seconds) }
}

fn Scene.draw_chain(self, pen: Pen) {
  turn = @playhead.turn else return
  afterglow = @playhead.afterglow()
  if afterglow <= 0.0 { return }
  var strikes = List<bolts.Strike>()
  for bolt, flash in turn.chain[..@playhead.bolts_fired()] {
    age = if @is_gentle { timetable.long_ago } else { @playhead.age_of(bolt) }
    strikes.push(bolts.Strike { flash, age })
  }

  bolts.draw_chain(pen, @layout, strikes, afterglow)
}

// Where a cell's ash was when the game began, so that a cloud keeps its shape as it's blown along.
fn Scene.first_cell_of(self, cell: Int) -> Int {
  layer = layer_of(cell)
  drift = @turns().sum(turn => if turn.gust.layer == layer { turn.gust.wind.step } else { 0 })
  layer * columns + (column_of(cell) - drift).floor_mod(columns)
}

// How many cells to the right of its place a layer is drawn.
fn Scene.slide_of(self, layer: Int) -> F64 {
  if @drag is some(held) and held.layer == layer { return held.slide_within(@forecast) }
  turn = @playhead.turn else return 0.0
  if turn.gust.layer != layer { return 0.0 }
  -F64(turn.gust.wind.step) * (1.0 - @head_start) * (1.0 - @playhead.slid())
}

// Draws something that rides the wind. As it slides off one end, it fades in at the other.
fn Scene.draw_in_wind(self, pen: Pen, cell: Int, draw: fn(Point)) {
  slide = @slide_of(layer_of(cell))
  home = F64(column_of(cell))
  column = (home + slide).floor_mod(F64(columns))
  center = @layout.center_of(cell) + Point { x: (column - home) * @layout.pitch }
  overhang = max(column - F64(columns - 1), 0.0)
  pen.save()
  opacity = pen.global_alpha
  pen.global_alpha = opacity * (1.0 - overhang)
  draw(center)
  if overhang != 0.0 {
    pen.global_alpha = opacity * overhang
    draw(center - Point { x: F64(columns) * @layout.pitch })
  }

  pen.restore()
}
