// Points, easing and repeatable noise.

pub data Point { x: F64, y: F64 }
pub Point is vector

pub fn Point.new(x: F64, y: F64) -> Point { Point { x, y } }

// Angles are in radians, clockwise from the right.
pub fn Point.polar(length: F64, angle: F64) -> Point { Point(angle.cos(), angle.sin()) * length }

pub fn Point.length(self) -> F64 { (@x * @x + @y * @y).sqrt() }
pub fn Point.toward(self, other: Point, share: F64) -> Point { self + (other - self) * share }

pub fn Point.turned(self, angle: F64) -> Point {
  Point(@x * angle.cos() - @y * angle.sin(), @x * angle.sin() + @y * angle.cos())
}

pub fn Point.is_inside(self, polygon: [Point]) -> Bool {
  var is_inside = false
  for i, a in polygon {
    b = polygon[(i + 1) % polygon.size]
    if (a.y > @y) != (b.y > @y) and @x < mix(a.x, b.x, (@y - a.y) / (b.y - a.y)) {
      is_inside = not is_inside
    }
  }

  is_inside
}

pub fn rectangle(left: F64, top: F64, width: F64, height: F64) -> List<Point> {
  (right, bottom) = (left + width, top + height)
  [Point(left, top), Point(right, top), Point(right, bottom), Point(left, bottom)]
}

pub fn mix(from: F64, to: F64, share: F64) -> F64 { from + (to - from) * share }

// How far `value` has come from `start` to `end`, between 0 and 1.
pub fn between(value: F64, start: F64, end: F64) -> F64 {
  ((value - start) / (end - start)).clamp(0.0, 1.0)
}

// Goes from 0 to 1 as `share` does, but starts and stops gently.
pub fn ease(share: F64) -> F64 { share * share * (3.0 - 2.0 * share) }

// A number from 0 up to 1 that looks random, but is always the same for the same arguments.
pub fn noise(a: Int, b: Int) -> F64 {
  var hash = (u32.wrap(a) *% 0x9e3779b1) ^ (u32.wrap(b + 1) *% 0x85ebca6b)
  hash = (hash ^ (hash >> 15)) *% 0x2c1b3c6d
  hash = (hash ^ (hash >> 12)) *% 0x297a2d39
  F64(hash >> 8) / 16_777_216.0
}

// Noise from -1 to 1, which changes direction at each whole `x`.
pub fn crags(x: F64, seed: Int) -> F64 {
  step = x.floor().to_int_clamped(-1_000_000, 1_000_000)
  2.0 * mix(noise(step, seed), noise(step + 1, seed), x - x.floor()) - 1.0
}
