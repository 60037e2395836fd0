// The moving parts of a picture, as plain values. The page draws a list of them for each frame.
import colors { Color }
import ./geometry { Point }
import ./paint { Patch, coordinates }

// `name` becomes the class of the piece's element.
pub data Piece { name: Literal, shape: Shape, opacity: F64 = 1.0 }

pub fn Piece.shown_if(take self, is_shown: Bool) -> Piece {
  if is_shown { self } else { Piece { ..self, opacity: 0.0 } }
}

// Leaves this share of each piece's opacity.
pub fn faded(take pieces: List<Piece>, share: F64) -> List<Piece> {
  for edit item in pieces { item.opacity *= share }
  pieces
}

pub type Shape = sprite(Sprite) | stroke(Stroke)

// Artwork that moves as a whole. It may be laid bit by bit, as `progress` grows.
pub data Sprite { art: Art, pose: Pose, progress: Int = 0 }
pub type Art = Frozen<List<Layer>>
pub data Layer { patches: List<Patch>, appears_at: Int = 0 }

pub fn plain_art(take patches: List<Patch>) -> Art { Frozen.of([Layer { patches }]) }

pub fn Layer.is_laid(self, progress: Int) -> Bool { @appears_at <= progress }

// Angles are in degrees. A shear tilts level lines, and leaves upright ones upright.
pub data Pose { at: Point, turn: F64 = 0.0, shear: F64 = 0.0, scale: Point = Point(1.0, 1.0) }

pub fn Pose.transform(self) -> Text {
  "translate({coordinates([@at])}) rotate({@turn.round_to(1)}) skewY({@shear.round_to(1)}) "
    + "scale({@scale.x.round_to(2)} {@scale.y.round_to(2)})"
}

// A line that changes shape. Each pen goes over it in turn.
pub data Stroke { course: Course, points: List<Point>, pens: List<Pen> }

// A curved stroke has the four points of a cubic Bézier curve.
pub table Course | command: Str {
  straight       | "L"
  curved         | "C"
}

pub data Pen { color: Color, width: Int, dashes: Text? = none }

pub fn Pen.cap(self) -> Literal {
  if @dashes is none { "round" } else { "butt" }
}

pub fn Course.path(self, points: [Point]) -> Text {
  "M{coordinates(points[..1])}{@command}{coordinates(points[1..])}"
}
