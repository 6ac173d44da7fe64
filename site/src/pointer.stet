// What a mouse or a finger is doing on the canvas: dragging a layer, or pointing at a pocket.
import ./picture/geometry { Point }
import ./playback
import ./rules/drag { Drag, Haul }
import ./rules/game { Game }
import ./rules/lightning { Bolt }
import ./rules/reach { nearest_miss }
import ./session
import ./viewport
import ./watching

// For this long, a drag is a swipe.
const swipe_time = 300ms

data Grip { pointer_id: Int, start_x: F64, pressed_at: F64, drag: Drag }

var grip: Grip? = none
var pointed_cell: Size? = none

pub live drag: Drag? = @grip?.drag
pub live aimed: Haul? = @drag?.haul()

// What would happen if the layer were let go now.
pub live forecast: Game? = @aimed?.forecast(session.game)

pub live probe: Bolt? = if playback.is_settled and @pointed_cell is some(cell) {
  nearest_miss(session.game.plume, cell)
} else {
  none
}

pub fn press(event: PointerEvent) {
  // Ctrl and a click open a menu on a Mac, and the release is then never reported.
  if event.button != 0 or event.ctrl or not session.can_blow { return }
  if @grip is some(held) and held.pointer_id != event.id { return }
  point_at(event)
  layer = viewport.layout.layer_at(event.y) else return
  @grip = Grip {
    pointer_id: event.id,
    start_x: event.x,
    pressed_at: event.time_stamp,
    drag: Drag { layer },
  }

  end_swipe()
}

// This needs a timer, since the pointer may have stopped moving by then.
action end_swipe() {
  restart if running

  await sleep(swipe_time)
  if edit @grip is some(held) { held.drag.is_swipe = false }
}

pub fn move(event: PointerEvent) {
  held = @grip else return point_at(event)
  if held.pointer_id != event.id { return }
  moved = Drag { ..held.drag, offset: (event.x - held.start_x) / viewport.layout.pitch }
  @grip = Grip { ..held, drag: moved }

  // A tap may wobble a little, and still be a tap.
  if moved.slide().abs() > 0.2 {
    @pointed_cell = none
    playback.skip()
  }
}

pub fn release(event: PointerEvent) {
  held = @grip else return
  if held.pointer_id != event.id { return }

  // A busy page can hear that a swipe has ended only after the timer has gone off.
  was_quick = event.time_stamp - held.pressed_at < F64(swipe_time.ms())
  last = Drag { ..held.drag, is_swipe: held.drag.is_swipe or was_quick }
  if last.haul() is some(haul) {
    session.blow(haul, already_moved: last.slide_within(@forecast).abs())
  }

  @grip = none
}

// A finger leaves as soon as it's lifted, so what it tapped stays pointed at.
pub fn leave(event: PointerEvent) {
  if not event.touch { @pointed_cell = none }
}

pub fn cancel() {
  @grip = none
  @pointed_cell = none
}

fn point_at(event: PointerEvent) {
  if watching.is_open { return }
  @pointed_cell = viewport.layout.cell_at(Point { x: event.x, y: event.y })
}

// This is the keyboard's way to point. It takes the pockets in reading order, and then starts
// again.
pub fn point_at_next_pocket() {
  var pockets = List<Size>()
  for cell, charge in session.game.plume.charges {
    if charge != 0 { pockets.push(cell) }
  }

  last = @pointed_cell else -1
  @pointed_cell = pockets.first_where(cell => cell > last) else pockets.first()
}

// A drag is aimed at one plume, so it ends if something else changes or replaces that plume.
task cancel_on_change {
  restart on session.game, watching.is_open

  cancel()
}

task cancel_on_blur {
  loop {
    await Window.wait_for(["blur"])
    cancel()
  }
}
