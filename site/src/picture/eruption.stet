// The smoke and embers that rise from the crater. Each is placed by the time alone.
import browser
import math { pi }
import ./clouds { Shading, billow }
import ./geometry { Point, noise, wobble }
import ./layout { Layout }
import ./paint { Pen, disc, glow, lava, prepaint, rgb, stamp }

const smoke = Shading {
  top: rgb(27, 19, 36),
  middle: rgb(56, 32, 44),
  underside: rgb(140, 62, 50),
  firmness: 0.8,
}

const puff_count = 90
const ember_count = 40

// The column is made of many copies of this one puff.
pub fn smoke_puff() -> HTMLCanvasElement {
  prepaint(128.0, 128.0, 1.0, pen => billow(pen, Point { x: 64.0, y: 64.0 }, 64.0, smoke, 1.0))
}

pub fn draw_eruption(
  pen: Pen,
  layout: Layout,
  sprite: HTMLCanvasElement,
  seconds: F64,
  strength: F64,
) {
  draw_column(pen, layout, sprite, seconds, strength)
  rise = layout.height - layout.crater.y
  flicker = 0.8 + 0.06 * (2.3 * seconds).sin() + 0.04 * (5.9 * seconds).sin()
  pen.global_composite_operation = :lighter
  glow(pen, layout.crater, 0.7 * rise, lava, flicker * (0.3 + 0.6 * strength))
  glow(pen, layout.crater, 0.28 * rise, rgb(255, 210, 120), flicker * strength)
  for ember in 0..ember_count {
    age = (seconds * (0.25 + 0.25 * noise(ember, 1)) + noise(ember, 2)).floor_mod(1.0)
    lift = (0.6 + 1.1 * noise(ember, 3)) * age * (1.0 - 0.85 * age)
    center = layout.crater + Point { x: wobble(ember, 4) * (0.1 + 0.55 * age), y: -lift } * rise
    disc(pen, center, 0.7 + 1.2 * noise(ember, 5), rgb(255, 170, 80).at(strength * (1.0 - age)))
  }

  pen.global_composite_operation = :source_over
}

fn draw_column(pen: Pen, layout: Layout, sprite: HTMLCanvasElement, seconds: F64, strength: F64) {
  mouth = 0.13 * (layout.height - layout.crater.y)
  climb = layout.crater.y - layout.layer_y(layout.layers - 1) + mouth
  for puff in 0..puff_count {
    age = (0.05 * seconds + 0.618 * F64(puff)).floor_mod(1.0)
    spread = 0.9 * mouth + 2.6 * layout.pitch * age.powi(3)
    center = layout.crater + Point { x: wobble(puff, 6) * spread, y: mouth - climb * age }
    opacity = min(1.0, 1.6 * (pi * age).sin()) * (1.0 - 0.5 * age)
    pen.global_alpha = (strength * opacity).clamp(0.0, 1.0)
    stamp(pen, sprite, center, 1.1 * mouth + 0.72 * layout.pitch * age)
  }

  pen.global_alpha = 1
}
