// Points, easing and repeatable noise.

// In CSS pixels, with y pointing down.
pub data Point { x: F64 = 0.0, y: F64 = 0.0 }
pub Point is vector

pub fn Point.distance_to(self, other: Point) -> F64 { (@x - other.x).hypot(@y - other.y) }
pub fn Point.toward(self, other: Point, share: F64) -> Point { self + (other - self) * share }

pub fn polar(angle: F64, length: F64) -> Point { Point { x: angle.cos(), y: angle.sin() } * length }

// Goes from 0 to 1, quickly at first.
pub fn ease_out(share: F64) -> F64 { 1.0 - (1.0 - share.clamp(0.0, 1.0)).powi(3) }

// A number from 0 to 1 that looks random, but is the same in every frame.
pub fn noise(item: Int, aspect: Int) -> F64 {
  ((F64(item) * 12.9898 + F64(aspect) * 78.233 + 1.0).sin_full_range() * 43758.5453).floor_mod(1.0)
}

// The same, from -1 to 1.
pub fn wobble(item: Int, aspect: Int) -> F64 { 2.0 * noise(item, aspect) - 1.0 }
