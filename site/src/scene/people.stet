// Draws the crew, each in the place that the rules give them.
import colors { Color }
import ../drawing/geometry { Point }
import ../drawing/paint { hex, rounded }
import ../drawing/piece { Pen, Piece, Pose, Sprite, Stroke, faded }
import ../rules/bands { Pairing }
import ../rules/bridges { Conditions }
import ../rules/crew { Person, ground }
import ../rules/gorge { bank_width }
import ../rules/story { Time, fraction_of }
import ./clothes { outfits, skin }
import ./rope { grout }
import ./work

// Each pen stops further up the leg than the last: a shoe, a cream hem, and then the trousers,
// whose pale blue is like no skin and shows against the dark rock.
const leg_pens = [
  Pen { color: hex("#8a4a2c"), width: 92 },
  Pen { color: hex("#f1e6cf"), width: 92, dashes: "735 999" },
  Pen { color: hex("#82bcf4"), width: 92, dashes: "680 999" },
]

const arm_bone = 365.0
const leg_bone = 400.0

// A person's posture, in the poster's coordinates.
pub data Figure {
  hip: Point,
  lean: F64,
  facing: F64,
  near_hand: Point,
  far_hand: Point,
  feet: List<Point>,
}

pub fn Figure.new(person: Person, pairing: Pairing, conditions: Conditions, time: Time) -> Figure {
  place = person.place(conditions, time)
  posture = work.posture(person, pairing.at(person.role.level), place.x, time)
  forward = person.side.toward_gorge

  // On a sloping bridge, each hand and foot finds its own height.
  ends = [posture.near_hand, posture.far_hand, posture.far_foot, posture.near_foot].map(end => {
    x = F64(place.x) + end.x * forward
    Point(F64(bank_width) + x, F64(ground(person.role.level, rounded(x), conditions, time)) + end.y)
  })

  Figure {
    hip: Point(F64(bank_width + place.x) + posture.hip.x * forward, F64(place.y) + posture.hip.y),
    lean: posture.lean * forward,
    facing: posture.facing * forward,
    near_hand: ends[0],
    far_hand: ends[1],
    feet: ends[2..],
  }
}

pub fn pieces(person: Person, pairing: Pairing, conditions: Conditions, time: Time) -> List<Piece> {
  figure = Figure(person, pairing, conditions, time)
  outfit = outfits.get(person) else panic("everyone has an outfit")

  // Someone who's turning around is narrower for a moment, but never vanishes.
  width = max(figure.facing.abs(), 0.7).copysign(figure.facing)
  pose = Pose { at: figure.hip, turn: figure.lean, scale: Point(width, 1.0) }
  var parts = figure.arm(figure.far_hand, outfit.sleeve)
  if not outfit.is_seated { parts.append(figure.feet.map(foot => figure.leg(foot))) }
  parts.push(Piece { name: "person", shape: :sprite(Sprite { art: outfit.body, pose }) })
  faded(parts + figure.arm(figure.near_hand, outfit.sleeve), fraction_of(person.presence(time)))
}

fn Figure.arm(self, hand: Point, sleeve: Color) -> List<Piece> {
  shoulder = @hip + work.to_shoulder(@lean)
  elbow = joint(shoulder, hand, arm_bone, @facing)
  [
    limb("arm", [shoulder, elbow, hand], [Pen { color: sleeve, width: 74 }]),
    limb("hand", [elbow.toward(hand, 0.88), hand], [Pen { color: skin, width: 74 }]),
  ]
}

fn Figure.leg(self, foot: Point) -> Piece {
  ankle = foot - Point(0.0, 40.0)
  toe = ankle + Point(70.0 * @facing, 0.0)
  limb("leg", [@hip, joint(@hip, ankle, leg_bone, -@facing), ankle, toe], leg_pens)
}

// Where two bones of the same length meet. The sign of `bend` says to which side.
fn joint(from: Point, to: Point, bone: F64, bend: F64) -> Point {
  line = to - from
  length = max(line.length(), 1.0)
  offset = max(bone * bone - length * length / 4.0, 0.0).sqrt()
  from.toward(to, 0.5) + Point(-line.y, line.x) * (bend * offset / length)
}

fn limb(name: Literal, points: [Point], colored: [Pen]) -> Piece {
  pens = [Pen { color: grout, width: colored[0].width + 26 }] + colored
  Piece { name, shape: :stroke(Stroke { course: :straight, points, pens }) }
}
