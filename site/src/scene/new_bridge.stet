// The golden bridge, which carries the phrase that takes the old one's place.
import ../drawing/piece { Piece, Sprite, faded }
import ../rules/bands { Rows }
import ../rules/bridges { Conditions }
import ../rules/story { Time, fraction_of }
import ./panels { Panel }
import ./rigging

pub fn pieces(side: [Panel], rows: Rows, conditions: Conditions, time: Time) -> List<Piece> {
  curve = bridges.new_curve(conditions, time)
  progress = bridges.reach(time)
  all = rigging.cables(rows, conditions, time) + side.map(panel => {
    sprite = Sprite { art: panel.art, pose: panel.pose(curve, :terrace), progress }
    is_begun = panel.art.value.any(layer => layer.is_laid(progress))
    Piece { name: panel.name, shape: :sprite(sprite) }.shown_if(is_begun)
  })

  faded(all, fraction_of(bridges.new_presence(time)))
}
