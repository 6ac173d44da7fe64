import test_tabs { BrowserTab, TestColor, css, open_blank_tab, wait }
import ./pacing { Stopwatch }
import ./picture/geometry { Point }
import ./picture/layout { Layout }
import ./rules/chart { read_gusts }

const width = 900
const height = 640

pub const canvas = css("canvas")

// Every frame has to be painted, so the tests run at a low frame rate.
pub fn open_game(address: Str = "/") -> BrowserTab {
  tab = open_blank_tab()
  tab.resize(width, height)
  tab.set_frame_rate(5)
  tab.visit(address)
  wait(200ms)
  tab
}

// Each step of a hint's search or of the forge takes this long, so that they last several frames.
// A click or a key press runs about three frames by itself.
pub shared type SlowStopwatch { pub per_step: F64, pub now: F64 = 0.0 }

pub SlowStopwatch is Stopwatch {
  fn milliseconds(edit self) -> F64 {
    @now += @per_step
    @now
  }
}

pub fn figures(tab: BrowserTab) -> List<Text> { tab.texts(css(".figures dd")) }

pub fn caption(tab: BrowserTab) -> Text { tab.texts(css(".caption")).join("") }

pub fn title(tab: BrowserTab) -> Text { tab.texts(css(".place")).join("") }

pub fn says_unsaved(tab: BrowserTab) -> Bool { tab.has_text(css("body"), "couldn't be saved") }

pub fn choose(tab: BrowserTab, volcano: Int) {
  tab.click("Volcanoes")
  tab.click(css(".volcano:nth-child({volcano})"))
}

pub fn choose_wild(tab: BrowserTab) {
  tab.click("Volcanoes")
  tab.click("Wild plume")
}

pub fn medals_listed(tab: BrowserTab) -> Int {
  tab.click("Volcanoes")
  count = tab.count(css(".volcano .earned"))
  tab.click("Close")
  count
}

// What a screen reader is told of the picture.
pub fn description(tab: BrowserTab) -> Text { tab.name_of(canvas) }

// Clicks the arrows for gusts such as "1R 2L", and waits for the lightning to end.
pub fn blow(tab: BrowserTab, gusts: Str, patience: Duration = 2s) {
  for gust in read_gusts(gusts) { tab.click("Blow layer {gust.layer + 1} {gust.wind.name}") }
  wait(patience)
}

// Presses keys such as "left left down".
pub fn press_keys(tab: BrowserTab, keys: Str) {
  for key in keys.words() { tab.press(key) }
}

pub fn layout_of(tab: BrowserTab) -> Layout { Layout(width, height, tab.count(css(".arrow")) / 2) }

// Layers and places are counted from 1, and a place can be between cells or beyond the plume.
pub fn spot(tab: BrowserTab, layer: Int, place: F64) -> (F64, F64) {
  layout = layout_of(tab)
  first = layout.center_of(9 * (layer - 1))
  (first.x + (place - 1.0) * layout.pitch, first.y)
}

pub fn move_to(tab: BrowserTab, layer: Int, place: F64) {
  (x, y) = spot(tab, layer, place)
  tab.point_at(canvas, x, y)
}

pub fn move_to_cell(tab: BrowserTab, cell: Int) { move_to(tab, cell / 9 + 1, F64(cell % 9 + 1)) }

// Presses a place in a layer, and moves this many cells to the right without letting go. It uses
// the mouse, unless it's given a finger's number. No time passes, so the drag is still a swipe.
pub fn swipe(tab: BrowserTab, layer: Int, cells: F64, from: F64 = 5.0, finger: Int? = none) {
  ((start, y), (end, _)) = (spot(tab, layer, from), spot(tab, layer, from + cells))
  if finger is some(number) {
    tab.finger_down(canvas, start, y, finger: number)
    tab.finger_move(canvas, end, y, finger: number)
  } else {
    tab.point_at(canvas, start, y)
    tab.pointer_down()
    tab.point_at(canvas, end, y)
  }
}

// Swipes, and then waits until the drag is held.
pub fn hold(tab: BrowserTab, layer: Int, cells: F64, from: F64 = 5.0, finger: Int? = none) {
  swipe(tab, layer, cells, from, finger)
  wait(310ms)
}

// The color at an offset from a cell's middle, which is given in cell widths.
pub fn color_in(tab: BrowserTab, layout: Layout, cell: Int, offset: Point) -> TestColor {
  spot = layout.center_of(cell) + offset * layout.pitch
  tab.color_at(canvas, spot.x, spot.y)
}

// Reads the plume back from the canvas's pixels, with a line for each layer.
pub fn drawn_plume(tab: BrowserTab) -> List<Text> {
  wait(200ms)
  layout = layout_of(tab)
  List.filled_by(layout.layers, layer => {
    List
      .filled_by(9, column => symbol_for(color_in(tab, layout, 9 * layer + column, Point {
        y: -0.2,
      })))
      .join("")
  })
}

// The cells whose dots say that they'll be hot for this many more gusts.
pub fn drawn_heat(tab: BrowserTab, gusts_left: Int) -> List<Int> {
  layout = layout_of(tab)
  dot = Point { x: if gusts_left == 2 { 0.07 } else { 0.0 }, y: 0.41 }
  List.filled_by(9 * layout.layers, cell => Int(cell)).filter(cell => {
    color = color_in(tab, layout, cell, dot)
    color.r > 240 and color.b > 210
  })
}

// The cells that have white lightning through their middles.
pub fn drawn_lightning(tab: BrowserTab) -> List<Int> {
  layout = layout_of(tab)
  List.filled_by(9 * layout.layers, cell => Int(cell)).filter(cell => {
    color = color_in(tab, layout, cell, Point {})
    color.g > 170 and color.b > 220
  })
}

fn symbol_for(color: TestColor) -> Text {
  if color.r > 240 and color.g > 180 and color.b < 160 { return "+" }
  if color.b > 240 and color.g > 180 and color.r < 160 { return "-" }
  if color.g > 50 { "#" } else { "." }
}

// All that the browser has saved.
pub fn saved_data(tab: BrowserTab) -> List<(Text, Text?)> {
  tab.stored_keys(:local).sorted().map(key => (key, tab.stored(:local, key)))
}
