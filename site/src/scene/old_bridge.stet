// The gray bridge, which carries the phrase to let go of.
import ../drawing/piece { Piece, Sprite }
import ../rules/bridges { Conditions }
import ../rules/gorge { rail_height }
import ../rules/story { Time }
import ./panels { Panel }
import ./rope { cable, footway_width, old_grass, rail_width }

pub fn pieces(side: [Panel], conditions: Conditions, time: Time) -> List<Piece> {
  curve = bridges.old_curve(conditions, time)
  cables: List<Piece> = [
    Piece {
      name: "old-rail",
      shape: rope.tiled(:curved, cable(curve, :landing, F64(rail_height)), rail_width, old_grass),
    },
    Piece {
      name: "old-footway",
      shape: rope.tiled(:curved, cable(curve, :landing, 0.0), footway_width, old_grass),
    },
  ]
  cables + side.map(panel => Piece {
    name: panel.name,
    shape: :sprite(Sprite {
      art: panel.art,
      pose: panel.pose(curve, :landing),
      progress: gorge.span,
    }),
  })
}
