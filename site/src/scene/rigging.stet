// The golden cord, and the new cables that it draws across the gorge.
import ../drawing/geometry { Point, between, ease, mix }
import ../drawing/paint { hex }
import ../drawing/piece { Course, Pen, Piece, Shape, Stroke }
import ../rules/bands { Pairing, Rows, middle_height }
import ../rules/bridges { Conditions }
import ../rules/crew { Person, Role, Side, courier }
import ../rules/gorge { span }
import ../rules/rewind { cord_time }
import ../rules/story { Phase, Time, fraction_of }
import ../rules/wind { gust }
import ./banks { on_bank }
import ./people { Figure }
import ./rope { footway_width, fresh_grass, grout, hang, middle_width, rail_width }
import ./work { grip_height }

pub fn golden_cord(course: Course, points: [Point]) -> Shape {
  pens: List<Pen> = [Pen { color: grout, width: 58 }, Pen { color: hex("#ffd23f"), width: 36 }]
  :stroke(Stroke { course, points, pens })
}

// The courier trails the cord from the left bank. The right bank then pulls it in, with the cables
// tied to its end.
pub fn cord(pairing: Pairing, conditions: Conditions, time: Time) -> Piece {
  (from, to) = (cable_tips(pairing.terrace, time), cord_end(pairing, conditions, time))
  pull = (to.x - from.x) / F64(span) * (420.0 + F64(conditions.wind) * 3.0 * gust(time, -0.6))
  Piece {
    name: "cord",
    shape: golden_cord(:curved, hang(from, to, pull, pull)),
    opacity: fraction_of(courier.presence(time)),
  }.shown_if(cord_time(time) < Phase.drawing.end)
}

fn cord_end(pairing: Pairing, conditions: Conditions, time: Time) -> Point {
  giver = Figure(courier, pairing, conditions, time).near_hand
  taker = Figure(Person { role: :weaver, side: :right }, pairing, conditions, time).near_hand
  handed = Phase.handing_up.fraction(cord_time(time))
  giver
    .toward(taker, ease(between(handed, 0.3, 0.5)))
    .toward(rail_end(:right, pairing.terrace, time), between(handed, 0.8, 1.0))
}

// The cables' leading ends, which swing low over the middle of the gorge.
fn cable_tips(rows: Rows, time: Time) -> Point {
  across = drawn(time)
  rail_end(:left, rows, time).toward(rail_end(:right, rows, time), across)
    + Point(0.0, 3_000.0 * across * (1.0 - across))
}

fn drawn(time: Time) -> F64 { ease(Phase.drawing.fraction(cord_time(time))) }

// How far the ropes have been lifted from hand height, from 0 to 1. They rise as they're hauled.
// The left bank's stays in sight all through the return, so it's let gently down at the end.
fn rope_lift(time: Time) -> F64 {
  fraction_of(bridges.hauled(time)) * (1.0 - ease(Phase.readying.fraction(time)))
}

// The cables come over at hand height, and are worked apart as they're hauled.
fn rail_end(side: Side, rows: Rows, time: Time) -> Point {
  on_bank(side, :terrace, 0.0, mix(grip_height, F64(rows.rail_height), rope_lift(time)))
}

pub fn cables(rows: Rows, conditions: Conditions, time: Time) -> List<Piece> {
  curve = bridges.new_curve(conditions, time)
  length = drawn(time).powi(2)
  rail = hang(
    rail_end(:left, rows, time),
    cable_tips(rows, time),
    F64(curve.left) * length,
    F64(curve.right) * length,
  )
  var lines: List<(Literal, Int, Int)> = [("new-rail", rows.rail_height, rail_width)]
  if rows == :two { lines.push(("new-middle", middle_height, middle_width)) }
  lines.push(("new-footway", 0, footway_width))
  lines.map(((name, height, width)) => {
    drop = Point(0.0, F64(rows.rail_height - height) * max(rope_lift(time), 0.08))
    shape = rope.tiled(:curved, rail.map(point => point + drop), width, fresh_grass)
    Piece { name, shape }.shown_if(time > Phase.drawing.start)
  })
}

// The rope on each terrace, which runs through the team's hands while they work it.
pub fn tails(pairing: Pairing, conditions: Conditions, time: Time) -> List<Piece> {
  (left, right) = (tail(:left, pairing, conditions, time), tail(:right, pairing, conditions, time))
  [
    Piece { name: "tail", shape: rope.tiled(:straight, left, rail_width, fresh_grass) },
    Piece { name: "tail", shape: golden_cord(:straight, right) }.shown_if(
      story.phase_at(time) == :drawing
    ),
    Piece {
      name: "tail",
      shape: rope.tiled(:straight, right, rail_width, fresh_grass),
      opacity: fraction_of(bridges.new_presence(time)),
    }.shown_if(time >= Phase.drawing.end),
  ]
}

fn tail(side: Side, pairing: Pairing, conditions: Conditions, time: Time) -> List<Point> {
  (post, anchor) =
    (rail_end(side, pairing.terrace, time), on_bank(side, :terrace, banks.anchor_setback, 110.0))
  held = work.readiness(:drawing, time) - work.readiness(:weaving, time)
  var points: List<Point> = [post]
  for role in [Role.weaver, Role.first_hauler, Role.second_hauler, Role.third_hauler] {
    tied_off = post.toward(anchor, F64(role.setback) / banks.anchor_setback)
    points.push(
      tied_off.toward(Figure(Person { role, side }, pairing, conditions, time).near_hand, held)
    )
  }

  points + [anchor]
}
