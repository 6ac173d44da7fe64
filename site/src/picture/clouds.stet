// Billows of ash, lit from below by the crater.
import browser
import math { tau }
import ./geometry { Point, noise, polar, wobble }
import ./paint { Color, Pen, prepaint, rgb }

pub data Shading { top: Color, middle: Color, underside: Color, firmness: F64 }

const thick_ash = Shading {
  top: rgb(84, 77, 96),
  middle: rgb(116, 105, 120),
  underside: rgb(178, 150, 146),
  firmness: 0.76,
}

// One round puff. Its light is off center, so that it looks solid.
pub fn billow(pen: Pen, center: Point, radius: F64, shading: Shading, opacity: F64) {
  shade =
    pen.create_radial_gradient(center.x, center.y + 0.75 * radius, 0, center.x, center.y, radius)
  shade.add_color_stop(0, shading.underside.at(opacity))
  shade.add_color_stop(0.6 * shading.firmness, shading.middle.at(opacity))
  shade.add_color_stop(shading.firmness, shading.top.at(0.85 * opacity))
  shade.add_color_stop(1, shading.top.at(0.0))
  pen.fill_style = shade
  pen.fill_rect(center.x - radius, center.y - radius, 2.0 * radius, 2.0 * radius)
}

// A cell of thick ash: a soft haze, with billows heaped on it from the bottom up.
pub fn thick_cloud(variety: Int, pixels: F64) -> HTMLCanvasElement {
  middle = Point { x: 50.0, y: 50.0 }
  centers = List.filled_by(44, puff => {
    angle = 2.4 * F64(puff) + tau * noise(variety, 0) + 0.7 * wobble(50 * variety + puff, 1)
    offset = polar(angle, 4.2 * F64(puff).sqrt())
    middle + Point { x: 1.1 * offset.x, y: 0.86 * offset.y }
  })

  prepaint(100.0, 100.0, pixels / 100.0, pen => {
    for center in centers { paint.glow(pen, center, 19.0, thick_ash.top, 0.7) }
    for puff, center in centers.sorted_by(point => -point.y) {
      room = 40.0 - center.distance_to(middle)
      billow(pen, center, 6.0 + 0.55 * room * noise(50 * variety + puff, 2).powi(2), thick_ash, 0.8)
    }

    light = pen.create_linear_gradient(0, 10, 0, 90)
    light.add_color_stop(0, "rgb(48 50 84 / 0.8)")
    light.add_color_stop(0.55, "rgb(66 56 84 / 0.42)")
    light.add_color_stop(1, "rgb(255 120 60 / 0.26)")
    pen.global_composite_operation = :source_atop
    pen.fill_style = light
    pen.fill_rect(0, 0, 100, 100)
  })
}
