// Marks that help the player to plan.
import browser
import ../rules/lightning { Bolt, Flash, Turn, supply }
import ../rules/plume { Plume }
import ./geometry { Point }
import ./layout { Layout }
import ./paint { Pen, add_line, disc, outline_hexagon, stroke, write }

const affordable = "#f3efff"
const too_costly = "#ff7a70"

// Draws a plain line where each bolt of these turns would go. The layer is drawn where the last
// gust leaves it, so the lines of earlier ones may not fit its ash and pockets, and are faint.
pub fn draw_forecast(pen: Pen, layout: Layout, turns: [Turn]) {
  if turns.is_empty() { return }
  pen.save()
  pen.global_alpha *= 0.3
  draw_lines(pen, layout, turns[..turns.size - 1])
  pen.restore()
  draw_lines(pen, layout, turns[turns.size - 1..])
}

// They're stroked together, so that faint lines are no stronger where they overlap.
fn draw_lines(pen: Pen, layout: Layout, turns: [Turn]) {
  pen.begin_path()
  for turn in turns {
    for flash in turn.chain {
      add_line(pen, flash.bolt.path.map(cell => layout.center_of(cell)))
    }
  }

  stroke(pen, 0.12 * layout.pitch, "#4d4590")
  stroke(pen, 0.035 * layout.pitch, affordable)
}

// Counts up the cost along a bolt that can't fire. It turns red where the supply has run out.
pub fn draw_probe(pen: Pen, layout: Layout, plume: Plume, bolt: Bolt) {
  var spent = 0
  for cell in bolt.path {
    spent += plume.resistance_at(cell)
    color = if spent <= supply(plume, bolt.from, bolt.to) { affordable } else { too_costly }
    outline_cell(pen, layout, cell, color)
    Badge.total.draw(pen, layout, plume, cell, spent, color)
  }
}

// Writes on each cell of a bolt's path what that cell costs. No outline crosses a badge.
pub fn draw_costs(pen: Pen, layout: Layout, flash: Flash) {
  for cell in flash.bolt.path { outline_cell(pen, layout, cell, affordable) }
  for i, cost in flash.costs() {
    Badge.cost.draw(pen, layout, flash.before, flash.bolt.path[i], cost, affordable)
  }
}

fn outline_cell(pen: Pen, layout: Layout, cell: Size, color: Str) {
  outline_hexagon(pen, layout.center_of(cell), 0.93 * layout.pitch)
  stroke(pen, 1.5, color)
}

// A disc with a number on it, which in a pocket drops below the pocket's own. `radius` and `drop`
// are in cell widths, `least_drop` in pixels, and `type_size` in radii. A total can have two
// digits.
table Badge | radius: F64 | type_size: F64 | drop: F64 | least_drop: F64 {
  total     | 0.15        | 1.15           | 0.45      | 0.0
  cost      | 0.18        | 1.5            | 0.34      | 13.0
}

fn Badge.draw(self, pen: Pen, layout: Layout, plume: Plume, cell: Size, number: Int, color: Str) {
  drop = if plume.charges[cell] == 0 { 0.0 } else { max(@least_drop, @drop * layout.pitch) }
  center = layout.center_of(cell) + Point { y: drop }
  radius = max(8.0, @radius * layout.pitch)
  disc(pen, center, radius, color)
  write(pen, "{number}", center, @type_size * radius, "#161024")
}
