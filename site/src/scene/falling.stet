// How loose things tumble into the river, and are carried off.
import ../drawing/geometry { Point, between, mix, noise, rectangle }
import ../drawing/mosaic { Tile, by_color }
import ../drawing/paint { hex }
import ../drawing/piece { Piece, Pose, Sprite, plain_art }
import ../rules/bridges { Percent }

// Something that came loose this many seconds ago, which is negative if that's yet to happen.
pub data Fall { seconds: F64, seed: Int, wind: Percent }

// The widest part of the river.
const pool = Point(5_850.0, 9_450.0)

fn Fall.flight_time(self) -> F64 { 2.0 + 0.5 * noise(@seed, 1) }
fn Fall.seconds_afloat(self) -> F64 { max(@seconds - @flight_time(), 0.0) }

// From 0 where it hung to 1 at the water.
pub fn Fall.depth(self) -> F64 { between(@seconds, 0.0, @flight_time()).powi(2) }

pub fn Fall.opacity(self) -> F64 { 1.0 - between(@seconds_afloat(), 0.3, 1.6) }

// The river is far away, so things draw together and shrink as they near it.
pub fn Fall.position(self, start: Point) -> Point {
  landing = pool + Point((start.x - 6_000.0) * 0.22 + F64(@wind) * 3.0, 350.0 * noise(@seed, 2))
  depth = @depth()
  blown = F64(@wind) * 30.0 * depth * (1.0 - depth)
  start.toward(landing, depth) + Point(blown, 180.0 * min(@seconds_afloat(), 1.6))
}

pub fn Fall.tumble(self, name: Literal, take sprite: Sprite) -> Piece {
  size = mix(1.0, 0.6, @depth())
  pose = Pose {
    at: @position(sprite.pose.at),
    turn: (noise(@seed, 3) - 0.5) * 520.0 * @depth(),
    shear: sprite.pose.shear,
    scale: Point(size, size),
  }

  Piece { name, shape: :sprite(Sprite { ..sprite, pose }), opacity: @opacity() }
}

const foam = plain_art(by_color(List.filled_by(12, i => {
  spot = Point.polar(330.0, F64(i * 30).to_radians())
  Tile { corners: rectangle(spot.x - 45.0, spot.y * 0.4 - 25.0, 90.0, 50.0), color: hex("#ffffff") }
})))

pub fn Fall.splash(self, start: Point) -> Piece {
  spread = between(@seconds_afloat(), 0.0, 0.9)
  pose = Pose { at: @position(start), scale: Point(0.3, 0.3) + spread }
  Piece {
    name: "splash",
    shape: :sprite(Sprite { art: foam, pose }),
    opacity: 1.0 - spread,
  }.shown_if(spread > 0.0)
}
