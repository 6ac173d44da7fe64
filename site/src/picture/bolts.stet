// Lightning, and the hot channels that it leaves.
import browser
import ../rules/lightning { Bolt, Flash }
import ./cells { color_of }
import ./geometry { Point, ease_out, noise, polar, wobble }
import ./layout { Layout }
import ./paint { Pen, add_line, disc, fill, glow, outline, outline_hexagon, rgb, stroke, white }

pub const arc_light = rgb(160, 150, 255)
pub const plasma = rgb(255, 90, 200)
const hot_wire = rgb(255, 170, 225)

// A crooked line, made by pushing its midpoint aside and then doing the same to each half.
fn zigzag(from: Point, to: Point, seed: Int, depth: Int) -> List<Point> {
  if depth <= 0 { return [from, to] }
  across = Point { x: to.y - from.y, y: from.x - to.x }
  middle = from.toward(to, 0.5 + 0.15 * wobble(seed, 1)) + across * (0.24 * wobble(seed, 2))
  zigzag(from, middle, 2 * seed, depth - 1) + zigzag(middle, to, 2 * seed + 1, depth - 1)[1..]
}

// The line between two cells is the same for every bolt that crosses there. So a bolt follows an
// old channel exactly, and is seen to fork where it leaves it.
fn course_of(layout: Layout, path: [Size]) -> List<Point> {
  var points = List<Point>()
  for step in 1..path.size {
    (low, high) = (min(path[step - 1], path[step]), max(path[step - 1], path[step]))
    part = zigzag(layout.center_of(low), layout.center_of(high), 64 * low + high, 4)
    points.extend(if low == path[step] { part.reversed() } else { part })
  }

  points
}

// Thin twigs that branch off a bolt and come to nothing.
fn draw_twigs(pen: Pen, course: [Point], pitch: F64, seed: Int, brightness: F64) {
  pen.begin_path()
  for at in 4..course.size by 11 {
    twig = seed + at
    heading = course[at] - course[at - 4]
    angle = heading.y.atan2(heading.x) + wobble(twig, 3).sign() * (0.5 + 0.6 * noise(twig, 4))
    stem =
      zigzag(course[at], course[at] + polar(angle, pitch * (0.25 + 0.6 * noise(twig, 5))), twig, 3)
    shoot = zigzag(stem[4], stem[4] + polar(angle + wobble(twig, 6), 0.3 * pitch), twig + 1, 2)
    add_line(pen, stem)
    add_line(pen, shoot)
  }

  stroke(pen, 0.045 * pitch, arc_light.at(0.25 * brightness))
  stroke(pen, max(0.6, 0.011 * pitch), white.at(0.85 * brightness))
}

fn draw_burst(pen: Pen, center: Point, pitch: F64, charge: Int, age: F64) {
  left = 1.0 - age / 0.8
  if left <= 0.0 { return }
  glow(pen, center, 1.1 * pitch, color_of(charge), left)
  for spark in 0..16 {
    flight = polar(2.4 * F64(spark), pitch * (0.5 + noise(spark, 7)) * ease_out(1.0 - left))
    outline(pen, [center + flight, center + flight * (1.0 - 0.25 * left)])
    stroke(pen, 0.025 * pitch, color_of(charge).at(left))
  }
}

// A flash on the screen, `age` seconds after it struck.
pub data Strike { flash: read Flash, age: F64 }

fn Strike.blaze(self) -> F64 { (-3.5 * @age).exp() }

// A bolt takes a moment to cross the sky.
fn Strike.course(self, layout: Layout) -> List<Point> {
  whole = course_of(layout, @flash.bolt.path)
  whole[..(F64(whole.size) * @age / 0.08).to_int_clamped(2, whole.size)]
}

fn Strike.light_the_ash(self, pen: Pen, layout: Layout) {
  (bolt, pitch) = (@flash.bolt, layout.pitch)
  if @blaze() < 0.05 { return }
  pen.global_composite_operation = :lighter
  for step in 0..bolt.path.size by 2 {
    glow(pen, layout.center_of(bolt.path[step]), 2.4 * pitch, arc_light, 0.42 * @blaze())
  }

  draw_burst(pen, layout.center_of(bolt.from), pitch, @flash.amount, @age)
  draw_burst(pen, layout.center_of(bolt.to), pitch, -@flash.amount, @age)
  pen.global_composite_operation = :source_over
}

// Each bolt blazes as it strikes, and then burns more softly for as long as `afterglow` lasts.
pub fn draw_chain(pen: Pen, layout: Layout, strikes: [Strike], afterglow: F64) {
  for strike in strikes { strike.light_the_ash(pen, layout) }

  // The bolts share one halo, which would clot if each added its own to a channel.
  courses = strikes.map(strike => strike.course(layout))
  pen.begin_path()
  for course in courses { add_line(pen, course) }
  for (width, opacity) in [(0.34, 0.06), (0.2, 0.11), (0.09, 0.4)] {
    stroke(pen, width * layout.pitch, arc_light.at(opacity * afterglow))
  }

  for i, strike in strikes {
    seed = 64 * strike.flash.bolt.from + strike.flash.bolt.to
    draw_twigs(
      pen,
      courses[i],
      layout.pitch,
      seed,
      min(1.0, 1.6 * strike.blaze() + 0.22) * afterglow,
    )
    weight = F64(strike.flash.amount).sqrt() + 1.5 * strike.blaze()
    outline(pen, courses[i])
    stroke(pen, (0.5 + 0.017 * layout.pitch) * weight, white.at(afterglow))
  }
}

// Now and then, two pockets that can nearly flash reach for each other, and fall short.
pub fn draw_feelers(pen: Pen, layout: Layout, bolt: Bolt, seconds: F64) {
  effort = (1.5 * seconds + 2.4 * F64(bolt.from)).sin()
  if effort <= 0.0 { return }
  course = course_of(layout, bolt.path)
  crackle = (8.0 * seconds).to_int_clamped() % 100
  length =
    (F64(course.size) * effort * (0.36 + 0.04 * noise(crackle, 8))).to_int_clamped(2, course.size)
  for feeler in [course[..length], course.reversed()[..length]] {
    draw_twigs(pen, feeler, 0.45 * layout.pitch, crackle, 0.4 * effort)
    outline(pen, feeler)
    stroke(pen, 0.07 * layout.pitch, arc_light.at(0.2 * effort))
    stroke(pen, 1.1, white.at(0.65 * effort))
  }
}

// A hot cell has a dot for each gust that it will still be hot for.
pub fn draw_hot_cell(pen: Pen, center: Point, pitch: F64, heat: Int, opacity: F64, has_dots: Bool) {
  gusts_left = min(heat, 2)
  outline_hexagon(pen, center, 0.93 * pitch)
  fill(pen, plasma.at(opacity * (0.05 + 0.07 * F64(gusts_left))))
  stroke(pen, 1.5, plasma.at(opacity * 0.25 * F64(gusts_left)))
  if not has_dots { return }
  for dot in 0..gusts_left {
    offset = Point { x: 0.14 * (F64(dot) - F64(gusts_left - 1) / 2.0), y: 0.41 }
    disc(pen, center + offset * pitch, max(2.0, 0.04 * pitch), hot_wire.at(opacity))
  }
}

pub fn draw_channel(pen: Pen, layout: Layout, path: [Size], warmth: F64) {
  outline(pen, course_of(layout, path))
  stroke(pen, 0.12 * layout.pitch, plasma.at(0.18 * warmth))
  stroke(pen, max(1.2, 0.024 * layout.pitch), hot_wire.at(warmth))
}
