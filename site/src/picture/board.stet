// What every frame has, in play or in a replay: the landscape, and a plume with its hot channels.
import browser
import ../rules/grid { column_of, columns, layer_of }
import ../rules/lightning { Turn }
import ../rules/plume { Plume }
import ./bolts
import ./cells
import ./clouds
import ./eruption
import ./geometry { Point }
import ./landscape
import ./layout { Layout }
import ./paint { Pen, prepaint, stamp }

const cloud_varieties = 11

// A cloud's sprite is wider than its cell, so that neighbors merge into a bank.
const cloud_size = 1.56

// The parts that are slow to paint, and that change only with the layout.
pub type Scenery {
  night: HTMLCanvasElement,
  morning: HTMLCanvasElement,
  smoke: HTMLCanvasElement,
  clouds: List<HTMLCanvasElement>,
}

pub fn Scenery.new(layout: Layout, sharpness: F64) -> Scenery {
  (width, height) = (layout.width, layout.height)
  cloud_pixels = cloud_size * layout.pitch * sharpness
  Scenery {
    night: prepaint(width, height, sharpness, pen => landscape.draw_night(pen, layout)),
    morning: prepaint(width, height, sharpness, pen => landscape.draw_morning(pen, layout)),
    smoke: eruption.smoke_puff(),
    clouds: List.filled_by(cloud_varieties, variety => clouds.thick_cloud(variety, cloud_pixels)),
  }
}

pub data Board {
  layout: Layout,
  plume: read Plume,
  // The turns that have led to that plume. Only some of the last one's bolts may have fired.
  turns: [Turn],
  // How many cells to the right of its place each layer is drawn.
  slides: List<F64>,
  // The clock for the smoke and the sparks.
  seconds: F64,
}

pub fn Board.draw_backdrop(self, pen: Pen, scenery: Scenery, daylight: F64) {
  if daylight < 1.0 {
    pen.draw_image(scenery.night, 0, 0, @layout.width, @layout.height)
  }

  if daylight > 0.0 {
    pen.global_alpha = daylight
    pen.draw_image(scenery.morning, 0, 0, @layout.width, @layout.height)
    pen.global_alpha = 1
  }

  eruption.draw_eruption(pen, @layout, scenery.smoke, @seconds, 1.0 - daylight)
  landscape.draw_volcano(pen, @layout)
}

pub fn Board.draw_ash(self, pen: Pen, scenery: Scenery) {
  for cell in 0..@plume.cell_count() {
    @draw_in_wind(pen, cell, center => cells.draw_thin_ash(pen, center, @layout.pitch))
  }

  for cell, ash in reverse @plume.ash {
    if ash == :thin { continue }
    variety = @first_cell_of(cell) % cloud_varieties
    size = cloud_size * @layout.pitch * (1.0 + 0.025 * (0.7 * @seconds + F64(variety)).sin())
    @draw_in_wind(pen, cell, center => stamp(pen, scenery.clouds[variety], center, size))
  }
}

pub fn Board.draw_pockets(self, pen: Pen) {
  for cell, charge in @plume.charges {
    if charge == 0 { continue }
    @draw_in_wind(pen, cell, at => cells.draw_pocket(pen, at, @layout.pitch, charge, @seconds))
  }
}

pub fn Board.draw_hot_cells(self, pen: Pen, has_dots: Bool, opacity_of: fn(Size) -> F64) {
  for cell, heat in @plume.heat {
    if heat == 0 { continue }
    center = @layout.center_of(cell)
    bolts.draw_hot_cell(pen, center, @layout.pitch, heat, opacity_of(cell), has_dots)
  }
}

// `bolts_fired` is how many of the last turn's have.
pub fn Board.draw_channels(self, pen: Pen, bolts_fired: Size) {
  recent = @turns[max(0, @turns.size - 3)..]
  for i, turn in recent {
    seen = if i == recent.size - 1 { bolts_fired } else { turn.chain.size }
    for flash in turn.chain[..seen] {
      heat = flash.bolt.path.map(cell => @plume.heat[cell]).min() else 0
      if heat > 0 {
        bolts.draw_channel(pen, @layout, flash.bolt.path, 0.45 * F64(heat))
      }
    }
  }
}

// Where a cell's ash was when the game began, so that a cloud keeps its shape as it's blown along.
fn Board.first_cell_of(self, cell: Int) -> Int {
  layer = layer_of(cell)
  drift = @turns.sum(turn => if turn.gust.layer == layer { turn.gust.wind.step } else { 0 })
  layer * columns + (column_of(cell) - drift).floor_mod(columns)
}

// Draws something that rides the wind. As it slides off one end, it fades in at the other.
fn Board.draw_in_wind(self, pen: Pen, cell: Int, draw: fn(Point)) {
  slide = @slides[layer_of(cell)]
  home = F64(column_of(cell))
  column = (home + slide).floor_mod(F64(columns))
  center = @layout.center_of(cell) + Point { x: (column - home) * @layout.pitch }
  overhang = max(column - F64(columns - 1), 0.0)
  pen.save()
  opacity = pen.global_alpha
  pen.global_alpha = opacity * (1.0 - overhang)
  draw(center)
  if overhang != 0.0 {
    pen.global_alpha = opacity * overhang
    draw(center - Point { x: F64(columns) * @layout.pitch })
  }

  pen.restore()
}
