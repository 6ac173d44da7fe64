// Puts a frame of a replay's step together, from the back to the front.
import browser
import ../rules/plume { Plume }
import ../rules/replay { Replay }
import ./board { Board, Scenery }
import ./bolts
import ./guides
import ./layout { Layout }
import ./paint { Pen }
import ./timetable { long_ago }

// `plume` is the step's, and `seconds` is the clock for the smoke and the sparks.
pub data StepScene { layout: Layout, replay: read Replay, plume: read Plume, seconds: F64 }

pub fn StepScene.draw(self, pen: Pen, scenery: Scenery) {
  board = Board {
    layout: @layout,
    plume: @plume,
    turns: @replay.game.turns[..@replay.step.gusts],
    slides: List.filled(@plume.layer_count(), 0.0),
    seconds: @seconds,
  }

  // A step is always at night, since the morning would hide the ash of a plume that's clear.
  board.draw_backdrop(pen, scenery, daylight: 0.0)
  board.draw_ash(pen, scenery)
  board.draw_hot_cells(pen, has_dots: @replay.is_at_rest(), _ => 1.0)

  // Earlier channels are dimmed, so that this step's bolt stands out.
  pen.global_alpha = if @replay.is_at_rest() { 1.0 } else { 0.4 }
  board.draw_channels(pen, @replay.step.fired)
  pen.global_alpha = 1
  flash = @replay.flash() else return board.draw_pockets(pen)
  bolts.draw_chain(pen, @layout, [bolts.Strike { flash, age: long_ago }], 1.0)
  board.draw_pockets(pen)
  guides.draw_costs(pen, @layout, flash)
}
