// Grass rope, fresh or weathered.
import ../drawing/geometry { Point }
import ../drawing/paint { Ramp, hex }
import ../drawing/piece { Course, Pen, Shape, Stroke }
import ../rules/gorge { Along, Curve, Level, bank_width }

pub const grout = hex("#150f1c")

// These run from dark to light.
pub const fresh_grass = Ramp("#8a5a1c #c98a26 #f0b93a #ffd866 #fff1b0")
pub const old_grass = Ramp("#4c4c54 #74747a #9c9c9f #c0bfbd #dfddd8")

pub const footway_width = 104
pub const rail_width = 58
pub const middle_width = 34

// A rope is a row of tiles in two shades, on a line of grout.
pub fn tiled(course: Course, points: [Point], width: Int, grass: Ramp) -> Shape {
  :stroke(Stroke {
    course,
    points,
    pens: [
      Pen { color: grout, width: width + 28 },
      Pen { color: grass.at(0.25), width, dashes: "94 16" },
      Pen { color: grass.at(0.45), width, dashes: "94 126" },
    ],
  })
}

// The Bézier points of a rope that hangs between two others.
pub fn hang(from: Point, to: Point, left_pull: F64, right_pull: F64) -> List<Point> {
  first = from.toward(to, 1.0 / 3.0) + Point(0.0, left_pull)
  second = from.toward(to, 2.0 / 3.0) + Point(0.0, right_pull)
  [from, first, second, to]
}

// The Bézier points of a cable that runs `height` above a bridge's footway.
pub fn cable(curve: Curve, level: Level, height: F64) -> List<Point> {
  hang(
    on_footway(curve, level, 0),
    on_footway(curve, level, gorge.span),
    F64(curve.left),
    F64(curve.right),
  ).map(point => point - Point(0.0, height))
}

pub fn on_footway(curve: Curve, level: Level, x: Along) -> Point {
  Point(F64(bank_width + x), F64(level.y + curve.sag(x)))
}
