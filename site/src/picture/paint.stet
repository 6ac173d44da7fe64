// Strokes and shapes that the rest of the picture is made from.
import browser
import math { tau }
import ./geometry { Point, polar }

pub type Pen = CanvasRenderingContext2D

pub data Color { red: Int, green: Int, blue: Int }

pub fn rgb(red: Int, green: Int, blue: Int) -> Color { Color { red, green, blue } }

pub fn Color.at(self, opacity: F64) -> Text {
  "rgb({@red} {@green} {@blue} / {opacity.clamp(0.0, 1.0).to_fixed(3)})"
}

pub const white = rgb(255, 255, 255)
pub const lava = rgb(255, 104, 40)

// A picture that's painted once, off the page, to be copied into many frames.
pub fn prepaint(width: F64, height: F64, sharpness: F64, draw: fn(Pen)) -> HTMLCanvasElement {
  canvas = document.create_element("canvas")
  canvas.width = (width * sharpness).ceil()
  canvas.height = (height * sharpness).ceil()
  if canvas.get_context("2d") is some(pen) {
    pen.scale(sharpness, sharpness)
    draw(pen)
  }

  canvas
}

pub fn stamp(pen: Pen, sprite: HTMLCanvasElement, center: Point, size: F64) {
  pen.draw_image(sprite, center.x - size / 2.0, center.y - size / 2.0, size, size)
}

pub fn disc(pen: Pen, center: Point, radius: F64, style: Str) {
  pen.fill_style = style
  pen.begin_path()
  pen.arc(center.x, center.y, radius, 0, tau)
  pen.fill()
}

// A patch of light that fades toward its edge.
pub fn glow(pen: Pen, center: Point, radius: F64, color: Color, opacity: F64) {
  light = pen.create_radial_gradient(center.x, center.y, 0, center.x, center.y, radius)
  light.add_color_stop(0, color.at(opacity))
  light.add_color_stop(0.35, color.at(0.45 * opacity))
  light.add_color_stop(0.7, color.at(0.1 * opacity))
  light.add_color_stop(1, color.at(0.0))
  pen.fill_style = light
  pen.fill_rect(center.x - radius, center.y - radius, 2.0 * radius, 2.0 * radius)
}

// Starts a path through the points, for the caller to fill or stroke.
pub fn outline(pen: Pen, points: [Point]) {
  pen.begin_path()
  add_line(pen, points)
}

pub fn add_line(pen: Pen, points: [Point]) {
  start = points.first() else return
  pen.move_to(start.x, start.y)
  for point in points[1..] { pen.line_to(point.x, point.y) }
}

pub fn outline_hexagon(pen: Pen, center: Point, width: F64) {
  outline(
    pen,
    List.filled_by(6, corner => center + polar(tau * (F64(corner) + 0.5) / 6.0, 0.577 * width)),
  )
  pen.close_path()
}

pub fn fill(pen: Pen, style: Str) {
  pen.fill_style = style
  pen.fill()
}

pub fn stroke(pen: Pen, width: F64, style: Str) {
  pen.line_cap = :round
  pen.line_join = :round
  pen.line_width = width
  pen.stroke_style = style
  pen.stroke()
}

pub fn write(pen: Pen, words: Str, center: Point, size: F64, style: Str) {
  pen.font = "700 {size.to_fixed(0)}px system-ui, sans-serif"
  pen.text_align = :center
  pen.fill_style = style
  pen.fill_text(words, center.x, center.y + 0.36 * size)
}
