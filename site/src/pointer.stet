// What a mouse or a finger is doing on the canvas: dragging a layer, or pointing at a pocket.
import ./picture/geometry { Point }
import ./picture/guides { Lean }
import ./rules/game { play }
import ./rules/lightning { Bolt, Turn }
import ./rules/plume { Gust }
import ./rules/reach { nearest_miss }
import ./session
import ./viewport
import ./watching

// A layer moves faster than the pointer, so that a short flick is enough.
const drag_gain = 1.5

// A layer that's let go before it has moved this share of a cell springs back.
const least_gust = 0.7

data Drag { pointer_id: Int, start_x: F64, lean: Lean }

var drag: Drag? = none
var pointed_cell: Size? = none

pub live lean: Lean? = @drag?.lean
live aimed = aimed_gust()

// What would happen if the layer were let go now.
pub live forecast: Turn? = if @aimed is some(gust) {
  play(session.game.plume, [gust]).turns.last()
} else {
  none
}

pub live probe: Bolt? = if session.is_settled and @pointed_cell is some(cell) {
  nearest_miss(session.game.plume, cell)
} else {
  none
}

fn aimed_gust() -> Gust? {
  held = try @lean
  if held.cells.abs() < least_gust { return none }
  Gust { layer: held.layer, wind: if held.cells < 0.0 { :left } else { :right } }
}

pub fn press(event: PointerEvent) {
  // Ctrl and a click open a menu on a Mac, and the release is then never reported.
  if event.button != 0 or event.ctrl or not session.can_blow { return }
  if @drag is some(held) and held.pointer_id != event.id { return }
  point_at(event)
  layer = viewport.layout.layer_at(event.y) else return
  @drag = Drag { pointer_id: event.id, start_x: event.x, lean: Lean { layer, cells: 0.0 } }
}

pub fn move(event: PointerEvent) {
  held = @drag else return point_at(event)
  if held.pointer_id != event.id { return }
  cells = (drag_gain * (event.x - held.start_x) / viewport.layout.pitch).clamp(-1.0, 1.0)
  @drag = Drag { ..held, lean: Lean { layer: held.lean.layer, cells } }

  // A tap may wobble a little, and still be a tap.
  if cells.abs() > 0.2 {
    @pointed_cell = none
    session.skip_lightning()
  }
}

pub fn release(event: PointerEvent) {
  held = @drag else return
  if held.pointer_id != event.id { return }
  if @aimed is some(gust) { session.blow(gust, already_moved: held.lean.cells.abs()) }
  @drag = none
}

// A finger leaves as soon as it's lifted, so what it tapped stays pointed at.
pub fn leave(event: PointerEvent) {
  if not event.touch { @pointed_cell = none }
}

pub fn cancel() {
  @drag = none
  @pointed_cell = none
}

fn point_at(event: PointerEvent) {
  if watching.is_open { return }
  @pointed_cell = viewport.layout.cell_at(Point { x: event.x, y: event.y })
}

// This is the keyboard's way to point. It takes the pockets in reading order, and then starts
// again.
pub fn point_at_next_pocket() {
  var pockets = List<Size>()
  for cell, charge in session.game.plume.charges {
    if charge != 0 { pockets.push(cell) }
  }

  last = @pointed_cell else -1
  @pointed_cell = pockets.first_where(cell => cell > last) else pockets.first()
}

// A drag is aimed at one plume, so it ends if something else changes or replaces that plume.
task cancel_on_change {
  restart on session.game, watching.is_open

  cancel()
}

task cancel_on_blur {
  loop {
    await Window.wait_for(["blur"])
    cancel()
  }
}
