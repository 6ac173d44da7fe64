// The ash and the pockets of charge in each cell.
import browser
import math { tau }
import ./geometry { Point, polar }
import ./paint { Color, Pen, disc, fill, glow, outline_hexagon, rgb, stroke, white, write }

pub fn color_of(charge: Int) -> Color {
  if charge > 0 { rgb(255, 190, 70) } else { rgb(80, 205, 255) }
}

pub fn signed(charge: Int) -> Text {
  if charge > 0 { "+{charge}" } else { "−{-charge}" }
}

pub fn draw_thin_ash(pen: Pen, center: Point, pitch: F64) {
  outline_hexagon(pen, center, 0.93 * pitch)
  fill(pen, "rgb(34 28 54 / 0.78)")
  stroke(pen, 1.0, "rgb(190 175 225 / 0.2)")
}

// A pocket grows with its charge, and has a spark circling it for each unit.
pub fn draw_pocket(pen: Pen, center: Point, pitch: F64, charge: Int, seconds: F64) {
  color = color_of(charge)
  units = charge.abs()
  radius = 3.0 + pitch * (0.16 + 0.07 * F64(units).sqrt())
  pen.global_composite_operation = :lighter
  glow(pen, center, radius * (2.9 + 0.15 * (2.0 * seconds + F64(charge)).sin()), color, 0.6)
  for unit in 0..units {
    angle = tau * F64(unit) / F64(units) + 0.9 * seconds * F64(charge).sign()
    disc(pen, center + polar(angle, radius + 0.07 * pitch), 0.025 * pitch, color.at(1.0))
  }

  pen.global_composite_operation = :source_over
  disc(pen, center, radius, color.at(1.0))
  glow(pen, center, 1.25 * radius, white, 0.9)
  write(pen, signed(charge), center, max(12.0, 0.27 * pitch), "#161024")
}
