// The canvas, and the loop that paints it.
import browser
import ./picture/board { Scenery }
import ./picture/cells { signed }
import ./picture/paint { Pen }
import ./picture/scene { Scene }
import ./picture/step_scene { StepScene }
import ./playback
import ./pointer
import ./rules/grid { column_of, columns, layer_of }
import ./rules/lightning { Flash }
import ./rules/plume { Plume }
import ./rules/reach
import ./session
import ./shown
import ./viewport
import ./watching

live close_calls = reach.close_calls(session.game.plume)

// A reset of the browser's graphics wipes the scenery, and puts the pen back to its first scale.
var graphics_resets = 0

fn sharpness() -> F64 { window.device_pixel_ratio.clamp(1.0, 2.0) }

fn keep_painted(canvas: HTMLCanvasElement) {
  pen = canvas.get_context("2d") else return
  canvas.on_contextrestored(_ => @graphics_resets += 1)
  loop {
    (layout, scale, resets) = (viewport.layout, sharpness(), @graphics_resets)
    canvas.width = (layout.width * scale).round()
    canvas.height = (layout.height * scale).round()
    pen.scale(scale, scale)
    scenery = Scenery(layout, scale)
    while viewport.layout == layout and sharpness() == scale and @graphics_resets == resets {
      paint_frame(pen, scenery)
      _ = await Window.next_frame()
    }
  }
}

fn paint_frame(pen: Pen, scenery: Scenery) {
  is_gentle = Window.matches_media("(prefers-reduced-motion: reduce)")
  seconds = if is_gentle { 0.0 } else { window.performance.now() / 1000.0 }
  if watching.replay is some(replay) {
    step = StepScene { layout: viewport.layout, replay, plume: shown.plume, seconds }
    return step.draw(pen, scenery)
  }

  frame = Scene {
    layout: viewport.layout,
    turns: session.game.turns[..playback.turns_begun],
    plume: shown.plume,
    playhead: playback.playhead,
    head_start: playback.head_start,
    seconds,
    is_gentle,
    drag: pointer.drag,
    forecast: pointer.forecast,
    probe: pointer.probe,
    close_calls: @close_calls,
  }

  frame.draw(pen, scenery)
}

// The picture in words, for a screen reader.
fn describe() -> Text {
  replay = watching.replay else return describe_plume(session.game.plume)
  flash = replay.flash() else return describe_plume(replay.plume())
  "{describe_plume(flash.before, counts_heat: false)} {describe_path(flash)}"
}

fn describe_path(flash: Flash) -> Text {
  costs = flash.costs()
  cells = List.filled_by(costs.size, i => {
    cell = flash.bolt.path[i]
    "layer {layer_of(cell) + 1}, place {column_of(cell) + 1}, costs {costs[i]}"
  })

  "The path, from the positive end: {cells.join("; ")}."
}

fn describe_plume(plume: Plume, counts_heat: Bool = true) -> Text {
  layers = List.filled_by(plume.layer_count(), layer => {
    words =
      List.filled_by(columns, column => describe_cell(plume, layer * columns + column, counts_heat))
    "Layer {layer + 1}: {words.join(", ")}."
  })

  layers.join(" ")
}

fn describe_cell(plume: Plume, cell: Size, counts_heat: Bool) -> Text {
  charge = plume.charges[cell]
  contents = if charge == 0 { Text(plume.ash[cell].name) } else { signed(charge) }
  heat = plume.heat[cell]
  if heat == 0 { return contents }
  if counts_heat {
    "{contents} (hot for {heat.with_noun("gust", "gusts")})"
  } else {
    "{contents} (hot)"
  }
}

pub view Sky() {
  <canvas
    role="img"
    aria-label={describe()}
    style.width="{viewport.layout.width}px"
    style.height="{viewport.layout.height}px"
    on.pointerdown={pointer.press(event)}
    on.pointermove={pointer.move(event)}
    on.pointerup={pointer.release(event)}
    on.pointerleave={pointer.leave(event)}
    on.pointercancel={pointer.cancel()}
    on.mount={await keep_painted(element)}
  ></canvas>
}
