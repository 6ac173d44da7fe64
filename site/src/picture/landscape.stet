// The sky, the volcano and the great cloud behind the plume. None of it moves.
import browser
import math { tau }
import ./clouds { Shading, billow }
import ./geometry { Point, noise, polar, wobble }
import ./layout { Layout }
import ./paint { Pen, disc, fill, glow, lava, outline, rgb, stroke, white }

const distant_ash = Shading {
  top: rgb(26, 21, 42),
  middle: rgb(38, 28, 52),
  underside: rgb(84, 48, 68),
  firmness: 0.8,
}

pub fn draw_night(pen: Pen, layout: Layout) {
  draw_sky(pen, layout, ["#070a1c", "#141535", "#33204a", "#7a3346"])
  draw_stars(pen, layout)
  glow(pen, layout.crater, 0.55 * layout.height, lava, 0.45)
  draw_canopy(pen, layout)
  draw_ridges(pen, layout, ["#38203f", "#22152f"])
}

pub fn draw_morning(pen: Pen, layout: Layout) {
  draw_sky(pen, layout, ["#0f1c48", "#2c3f80", "#8a5f98", "#ffb073"])
  draw_stars(pen, layout)
  sun = Point { x: 1.68 * layout.crater.x, y: 0.62 * layout.crater.y + 0.38 * layout.height }
  glow(pen, sun, 0.5 * layout.height, rgb(255, 205, 130), 0.8)
  disc(pen, sun, 0.036 * layout.height, "#fff3d0")
  draw_ridges(pen, layout, ["#7a5078", "#46305c"])
}

fn draw_sky(pen: Pen, layout: Layout, colors: [Str]) {
  sky = pen.create_linear_gradient(0, 0, 0, 0.88 * layout.height)
  for i, color in colors { sky.add_color_stop(F64(i) / F64(colors.size - 1), color) }
  pen.fill_style = sky
  pen.fill_rect(0, 0, layout.width, layout.height)
}

fn draw_stars(pen: Pen, layout: Layout) {
  for star in 0..(layout.width / 6.0).to_int_clamped(0, 500) {
    depth = noise(star, 2)
    center = Point { x: noise(star, 1) * layout.width, y: depth * layout.crater.y }

    // A star among the figures would look like a decimal point.
    if center.y < 110.0 and center.x > layout.width - 480.0 { continue }
    disc(pen, center, 0.5 + noise(star, 3).powi(4), white.at(0.7 * (1.0 - depth)))
  }
}

// The cloud that spreads out above the crater. It's dark in the middle, so that the cells stand
// out.
fn draw_canopy(pen: Pen, layout: Layout) {
  middle = Point {
    x: layout.crater.x,
    y: (layout.layer_y(0) + layout.layer_y(layout.layers - 1)) / 2.0 - 0.15 * layout.pitch,
  }

  reach = Point { x: 6.0 * layout.pitch, y: middle.y - layout.layer_y(0) + 0.65 * layout.pitch }
  for puff in reverse 0..320 {
    spot = polar(2.4 * F64(puff) + 0.03 * tau * noise(puff, 4), (F64(puff) / 320.0).pow(0.4))
    fullness = 1.0 + 0.3 * spot.y * spot.y
    center = middle + Point { x: spot.x * reach.x * fullness, y: spot.y * reach.y }
    billow(pen, center, layout.pitch * (0.35 + 0.5 * noise(puff, 5)), distant_ash, 0.9)
  }

  pen.save()
  pen.translate(middle.x, middle.y)
  pen.scale(reach.x / reach.y, 1)
  for _ in 0..5 { glow(pen, Point {}, 1.45 * reach.y, rgb(16, 13, 29), 1.0) }
  pen.restore()
}

fn draw_ridges(pen: Pen, layout: Layout, colors: [Str]) {
  rise = layout.height - layout.crater.y
  for ridge, color in colors {
    skyline = List.filled_by(81, step => {
      x = layout.width * F64(step) / 80.0
      phase = x / rise + 4.0 * F64(ridge)
      bumps = 0.08 * (1.7 * phase).sin() + 0.04 * (4.3 * phase).sin() + 0.015 * (11.0 * phase).sin()
      Point { x, y: layout.crater.y + rise * (0.42 + 0.2 * F64(ridge) + bumps) }
    })

    outline(
      pen,
      skyline + [Point { x: layout.width, y: layout.height }, Point { y: layout.height }],
    )
    fill(pen, color)
  }
}

// A point on the mountain. `across` goes from -1 to 1 between its sides, and `down` from 0 at the
// rim to 1 at the foot.
fn on_slope(layout: Layout, across: F64, down: F64) -> Point {
  rise = layout.height - layout.crater.y
  layout.crater + Point { x: across * (0.24 + 1.2 * down + 2.2 * down.powi(3)), y: down } * rise
}

pub fn draw_volcano(pen: Pen, layout: Layout) {
  left = List.filled_by(
    24,
    step => on_slope(layout, -1.0 + 0.04 * wobble(step, 6), 1.0 - F64(step) / 24.0),
  )
  rim = List.filled_by(9, step => {
    across = F64(step) / 4.0 - 1.0
    on_slope(layout, 0.9 * across, 0.035 * (1.0 - across * across) + 0.012 * wobble(step, 7))
  })

  right =
    List.filled_by(24, step => on_slope(layout, 1.0 + 0.04 * wobble(step, 8), F64(step + 1) / 24.0))
  rock = pen.create_linear_gradient(0, layout.crater.y, 0, layout.height)
  rock.add_color_stop(0, "#3a171c")
  rock.add_color_stop(0.3, "#170d1a")
  rock.add_color_stop(1, "#0a0812")
  outline(pen, left + rim + right)
  pen.fill_style = rock
  pen.fill()
  for flow in 0..6 { draw_lava_flow(pen, layout, flow) }
  outline(pen, rim)
  stroke(pen, 7.0, lava.at(0.35))
  stroke(pen, 2.0, "#ffc878")
}

fn draw_lava_flow(pen: Pen, layout: Layout, flow: Int) {
  length = 0.14 + 0.16 * noise(flow, 9)
  points = List.filled_by(9, step => {
    across = 0.26 * (F64(flow) - 2.5) + 0.06 * wobble(9 * flow + step, 10)
    on_slope(layout, across, 0.03 + length * F64(step) / 8.0)
  })

  for step in 1..points.size {
    warmth = 1.0 - F64(step) / 9.0
    outline(pen, points[step - 1..step + 1])
    stroke(pen, 7.0 * warmth, lava.at(0.14 * warmth))
    stroke(pen, 0.6 + 1.8 * warmth, lava.at(warmth))
  }
}
