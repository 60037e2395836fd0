// What people have in their hands: grass, cord and blades.
import ../drawing/geometry { Point, between }
import ../drawing/paint { hex }
import ../drawing/piece { Pen, Piece, Stroke }
import ../rules/bands { Pairing }
import ../rules/bridges { Conditions }
import ../rules/crew { Person, Side }
import ../rules/story { Phase, Time }
import ./banks { on_bank }
import ./people { Figure }
import ./rigging { golden_cord }
import ./rope { grout, hang }
import ./work { readiness, risen }

pub fn pieces(person: Person, pairing: Pairing, conditions: Conditions, time: Time) -> List<Piece> {
  figure = Figure(person, pairing, conditions, time)
  match person.role {
    :first_twister | :second_twister => [twisted_cord(person, figure)]
    :weaver => [Piece { ..side_cord(figure), opacity: in_use(:weaving, :meeting, time) }]
    :cutter | :first_hauler | :second_hauler | :third_hauler => []
  }
}

fn in_use(from: Phase, until: Phase, time: Time) -> F64 {
  readiness(from, time) - readiness(until, time)
}

// The finished cord runs down into a coil on the ground.
fn twisted_cord(person: Person, figure: Figure) -> Piece {
  coil = on_bank(person.side, :landing, F64(person.role.setback) - 360.0, 0.0)
  var points: List<Point> = [figure.far_hand, figure.near_hand]
  for turn in reverse 0..5 {
    points.push(coil + Point(if turn % 2 == 0 { 65.0 } else { -65.0 }, -25.0 - 30.0 * F64(turn)))
  }

  Piece { name: "twisted-cord", shape: golden_cord(:straight, points) }
}

// A weaver draws cord from a hank at the belt.
fn side_cord(figure: Figure) -> Piece {
  Piece {
    name: "side-cord",
    shape: golden_cord(:curved, hang(figure.hip, figure.near_hand, 160.0, 220.0)),
  }
}

// This isn't among `pieces`, since it's drawn in front of the rope that it cuts.
pub fn blade(side: Side, pairing: Pairing, conditions: Conditions, time: Time) -> Piece {
  figure = Figure(Person { role: :cutter, side }, pairing, conditions, time)
  points: List<Point> = [figure.near_hand, figure.near_hand + Point(130.0 * figure.facing, 70.0)]
  pens: List<Pen> = [Pen { color: grout, width: 64 }, Pen { color: hex("#eef6ff"), width: 38 }]
  Piece {
    name: "blade",
    shape: :stroke(Stroke { course: :straight, points, pens }),
    // It comes out once the hand has swung past the nearest letter.
    opacity: between(readiness(:cutting, time), 0.9, 1.0) - risen(time),
  }
}
