// Puts one frame together, from the back to the front.
import browser
import ../rules/plume { Plume }
import ./cells
import ./clouds
import ./eruption
import ./landscape
import ./layout { Layout }
import ./paint { Pen, prepaint, stamp }

const cloud_varieties = 7

// A cloud's sprite is wider than its cell, so that neighbors merge into a bank.
const cloud_size = 1.56

// All that a frame shows. `seconds` drives the smoke and the sparks.
pub data Scene { layout: Layout, plume: Plume, seconds: F64 }

// The parts that are slow to paint, and that change only with the layout.
pub type Scenery { night: HTMLCanvasElement, clouds: List<HTMLCanvasElement> }

pub fn Scenery.new(layout: Layout, sharpness: F64) -> Scenery {
  Scenery {
    night: prepaint(
      layout.width,
      layout.height,
      sharpness,
      pen => landscape.draw_night(pen, layout),
    ),
    clouds: List.filled_by(
      cloud_varieties,
      variety => clouds.thick_cloud(variety, cloud_size * layout.pitch * sharpness),
    ),
  }
}

pub fn Scene.draw(self, pen: Pen, scenery: Scenery) {
  pen.draw_image(scenery.night, 0, 0, @layout.width, @layout.height)
  eruption.draw_eruption(pen, @layout, @seconds, 1.0)
  landscape.draw_volcano(pen, @layout)
  @draw_ash(pen, scenery)
  @draw_pockets(pen)
}

fn Scene.draw_ash(self, pen: Pen, scenery: Scenery) {
  for cell, ash in @plume.ash {
    if ash == :thin {
      cells.draw_thin_ash(pen, @layout.center_of(cell), @layout.pitch)
    }
  }

  for cell, ash in reverse @plume.ash {
    if ash == :thick {
      stamp(
        pen,
        scenery.clouds[cell % cloud_varieties],
        @layout.center_of(cell),
        cloud_size * @layout.pitch,
      )
    }
  }
}

fn Scene.draw_pockets(self, pen: Pen) {
  for cell, charge in @plume.charges {
    if charge != 0 {
      cells.draw_pocket(pen, @layout.center_of(cell), @layout.pitch, charge, @seconds)
    }
  }
}
