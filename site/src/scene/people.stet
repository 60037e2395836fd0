// Draws the crew, each in the place that the rules give them.
import colors { Color }
import ../drawing/geometry { Point }
import ../drawing/paint { hex, rounded }
import ../drawing/piece { Pen, Piece, Pose, Sprite, Stroke }
import ../rules/bridges { Conditions }
import ../rules/crew { Person, ground }
import ../rules/gorge { bank_width }
import ../rules/story { Time }
import ./clothes { outfits, skin }
import ./rope { grout }
import ./work

const trousers = hex("#94705a")
const arm_bone = 185.0
const leg_bone = 215.0

// A person's posture, in the poster's coordinates.
pub data Figure {
  hip: Point,
  lean: F64,
  facing: F64,
  near_hand: Point,
  far_hand: Point,
  feet: List<Point>,
}

pub fn Figure.new(person: Person, conditions: Conditions, time: Time) -> Figure {
  place = person.place(conditions, time)
  posture = work.posture(person, place.x, time)
  forward = person.side.toward_gorge
  origin = Point(F64(bank_width + place.x), F64(place.y))
  Figure {
    hip: origin + Point(posture.hip.x * forward, posture.hip.y),
    lean: posture.lean * forward,
    facing: posture.facing * forward,
    near_hand: origin + Point(posture.near_hand.x * forward, posture.near_hand.y),
    far_hand: origin + Point(posture.far_hand.x * forward, posture.far_hand.y),
    // On a sloping footway, each foot finds its own height.
    feet: [posture.far_foot, posture.near_foot].map(foot => {
      x = place.x + rounded(foot.x * forward)
      Point(F64(bank_width + x), F64(ground(person.role.level, x, conditions, time)) + foot.y)
    }),
  }
}

pub fn pieces(person: Person, conditions: Conditions, time: Time) -> List<Piece> {
  figure = Figure(person, conditions, time)
  outfit = outfits.get(person) else panic("everyone has an outfit")

  // Someone who's turning around is narrower for a moment, but never vanishes.
  width = max(figure.facing.abs(), 0.7).copysign(figure.facing)
  pose = Pose { at: figure.hip, turn: figure.lean, scale: Point(width, 1.0) }
  var parts = figure.arm(figure.far_hand, outfit.sleeve)
  if not outfit.is_seated { parts.append(figure.feet.map(foot => figure.leg(foot))) }
  parts.push(Piece { name: "person", shape: :sprite(Sprite { art: outfit.body, pose }) })
  parts + figure.arm(figure.near_hand, outfit.sleeve)
}

fn Figure.arm(self, hand: Point, sleeve: Color) -> List<Piece> {
  shoulder = @hip + Point(0.0, -275.0).turned(@lean.to_radians())
  elbow = joint(shoulder, hand, arm_bone, @facing)
  [
    limb("arm", [shoulder, elbow, hand], Pen { color: sleeve, width: 62 }),
    limb("hand", [elbow.toward(hand, 0.85), hand], Pen { color: skin, width: 62 }),
  ]
}

fn Figure.leg(self, foot: Point) -> Piece {
  ankle = foot - Point(0.0, 40.0)
  toe = ankle + Point(45.0 * @facing, 0.0)
  limb("leg", [@hip, joint(@hip, ankle, leg_bone, -@facing), ankle, toe], Pen {
    color: trousers,
    width: 76,
  })
}

// Where two bones of the same length meet. The sign of `bend` says to which side.
fn joint(from: Point, to: Point, bone: F64, bend: F64) -> Point {
  line = to - from
  length = max(line.length(), 1.0)
  offset = max(bone * bone - length * length / 4.0, 0.0).sqrt()
  from.toward(to, 0.5) + Point(-line.y, line.x) * (bend * offset / length)
}

fn limb(name: Literal, points: [Point], pen: Pen) -> Piece {
  pens: List<Pen> = [Pen { color: grout, width: pen.width + 26 }, pen]
  Piece { name, shape: :stroke(Stroke { course: :straight, points, pens }) }
}
