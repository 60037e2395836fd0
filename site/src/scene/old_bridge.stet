// The gray bridge, which carries the phrase to let go of.
import ../drawing/geometry { Point }
import ../drawing/piece { Piece, Sprite, faded }
import ../rules/bands { Rows, middle_height }
import ../rules/bridges { Conditions, cut_time }
import ../rules/gorge { span }
import ../rules/rewind { old_bridge_time }
import ../rules/story { Time, fraction_of }
import ./falling { Fall }
import ./fraying
import ./panels { Panel }
import ./rope { cable, footway_width, middle_width, old_grass, rail_width }

pub fn pieces(side: [Panel], rows: Rows, conditions: Conditions, time: Time) -> List<Piece> {
  curve = bridges.old_curve_until(cut_time, conditions, time)
  seconds = F64(old_bridge_time(time) - cut_time) / 1_000.0
  fall = Fall { seconds, seed: 0, wind: conditions.wind }
  var all = fraying.pieces(conditions, time)
  rail = cable(curve, :landing, F64(rows.rail_height))
  all.push(worn_cable("old-rail", rail, rail_width, Fall { ..fall, seed: 1 }))
  if rows == :two {
    middle = cable(curve, :landing, F64(middle_height))
    all.push(worn_cable("old-middle", middle, middle_width, Fall { ..fall, seed: 2 }))
  }

  all.push(worn_cable("old-footway", cable(curve, :landing, 0.0), footway_width, fall))
  for panel in side {
    pose = panel.pose(curve, :landing)
    own_fall = Fall { ..fall, seed: panel.x + panel.band.lower_line }
    all.push(own_fall.tumble(panel.name, Sprite { art: panel.art, pose, progress: span }))
    all.push(own_fall.splash(pose.at))
  }

  faded(all, fraction_of(bridges.old_presence(time)))
}

// With the tension gone, a falling cable buckles.
fn worn_cable(name: Literal, points: [Point], width: Int, fall: Fall) -> Piece {
  var moved = points.map(point => fall.position(point))
  moved[1].y += 800.0 * fall.depth()
  moved[2].y -= 800.0 * fall.depth()
  Piece { name, shape: rope.tiled(:curved, moved, width, old_grass), opacity: fall.opacity() }
}
