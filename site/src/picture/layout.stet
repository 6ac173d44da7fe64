// Where the plume and the volcano go, in a window of any size.
import ../rules/grid { columns, indent_of, layer_of }
import ../rules/plume { Gust }
import ./geometry { Point }

// The distance between two layers of a honeycomb, in cell widths.
const layer_spacing = 0.866

// A window that's smaller than this scrolls.
pub const least_width = 300
const least_height = 520

// A window that's lower than that, such as a phone on its side, needn't scroll if it has room for a
// panel of words and buttons beside the plume.
pub const panel_width = 300
const least_width_with_panel = 640
const least_height_with_panel = 340

// `pitch` is the width of a cell, `origin` is the middle of the first, and `crater` is the middle
// of the volcano's rim.
pub data Layout {
  width: F64,
  height: F64,
  has_panel: Bool,
  layers: Size,
  pitch: F64,
  origin: Point,
  crater: Point,
}

pub fn Layout.new(window_width: Int, window_height: Int, layers: Size) -> Layout {
  has_panel = window_height < least_height and window_width >= least_width_with_panel
  width = F64(max(window_width, least_width))
  height = F64(max(window_height, if has_panel { least_height_with_panel } else { least_height }))
  sky_width = if has_panel { width - F64(panel_width) } else { width }

  // Without a panel, the title and the figures are above the plume, and the words and buttons are
  // on the mountain.
  top = if has_panel { 16.0 } else if width < 700.0 { 124.0 } else { 84.0 }
  mountain = if has_panel {
    0.2 * height
  } else {
    max(160.0, height * if height > 1.5 * width { 0.34 } else { 0.24 })
  }

  crater = Point { x: sky_width / 2.0, y: height - mountain }
  room = crater.y - 0.07 * height - top
  span = layer_spacing * F64(layers - 1)

  // Each side has room for an arrow.
  pitch = min(min(sky_width / (F64(columns) + 1.9), room / (span + 1.2)), 0.115 * height)
  origin = Point {
    x: (sky_width - (F64(columns) - 0.5) * pitch) / 2.0,
    y: top + (room - span * pitch) / 2.0,
  }

  Layout { width, height, has_panel, layers, pitch, origin, crater }
}

pub fn Layout.layer_height(self) -> F64 { layer_spacing * @pitch }
pub fn Layout.layer_y(self, layer: Int) -> F64 { @origin.y + F64(layer) * @layer_height() }

pub fn Layout.center_of(self, cell: Int) -> Point {
  Point { x: @origin.x + F64(indent_of(cell)) * @pitch / 2.0, y: @layer_y(layer_of(cell)) }
}

pub fn Layout.layer_at(self, y: F64) -> Size? {
  layer = try ((y - @origin.y) / @layer_height()).round().to_int()
  if 0 <= layer < @layers { layer } else { none }
}

pub fn Layout.cell_at(self, point: Point) -> Size? {
  first = columns * try @layer_at(point.y)
  first + try ((point.x - @center_of(first).x) / @pitch).round().to_int(0, columns - 1)
}

// The middle of a gust's button, which is at the end of the layer that it blows toward.
pub fn Layout.arrow_for(self, gust: Gust) -> Point {
  middle = @center_of(gust.layer * columns + columns / 2)
  middle + Point { x: F64(gust.wind.step) * (F64(columns) / 2.0 + 0.36) * @pitch }
}

test "the tallest plume fits between the window's edges, above the crater" {
  layout = Layout(each(320, 390, 844, 1280, 2560), each(390, 640, 800, 1440), 6)
  (top, right) = if layout.has_panel { (16.0, layout.width - 300.0) } else { (84.0, layout.width) }
  for cell in 0..54 {
    center = layout.center_of(cell)
    expect layout.cell_at(center) == some(cell)
    expect layout.pitch < center.x < right - layout.pitch
    expect top < center.y - layout.pitch / 2.0 and center.y + layout.pitch < layout.crater.y
  }
}
