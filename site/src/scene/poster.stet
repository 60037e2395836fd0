// Puts the poster together from its parts.
import ../drawing/mosaic
import ../drawing/paint { Patch }
import ../drawing/piece { Piece }
import ../rules/bands { Pairing }
import ../rules/bridges { Conditions }
import ../rules/crew { Side }
import ../rules/phrase { Phrase }
import ../rules/story { Time }
import ./banks
import ./caption
import ./landscape
import ./light { Light }
import ./new_bridge
import ./old_bridge
import ./panels { Panel }
import ./people
import ./rigging
import ./rope
import ./tools
import ./weather

pub fn description(old_phrase: Phrase, new_phrase: Phrase) -> Text {
  "A mosaic of a gorge, where weavers replace a grass bridge that reads “{old_phrase.wording()}” "
    + "with one that reads “{new_phrase.wording()}”."
}

// Everything that never moves.
pub fn backdrop(light: Light) -> List<Patch> {
  palette = light.palette()
  near = Side.all.flat_map(side => banks.regions(side, palette))
  mosaic.stack(landscape.regions(palette) + near + [caption.region()])
}

// The artwork for both phrases, which is made once and then moved from frame to frame.
pub type Lettering { old_side: List<Panel>, new_side: List<Panel>, pairing: Pairing }

pub fn Lettering.new(old_phrase: Phrase, new_phrase: Phrase) -> Lettering {
  Lettering {
    old_side: panels.weave(old_phrase, "old-letter", rope.old_grass),
    new_side: panels.weave(new_phrase, "new-letter", rope.fresh_grass),
    pairing: Pairing { landing: old_phrase.row_count(), terrace: new_phrase.row_count() },
  }
}

// Everything that moves, from back to front.
pub fn frame(lettering: Lettering, conditions: Conditions, time: Time) -> List<Piece> {
  pairing = lettering.pairing
  weather.pieces(conditions.wind, time)
    + [rigging.cord(pairing, conditions, time)]
    + crew.everyone.flat_map(person => people.pieces(person, pairing, conditions, time))
    + crew.everyone.flat_map(person => tools.pieces(person, pairing, conditions, time))
    + rigging.tails(pairing, conditions, time)
    + new_bridge.pieces(lettering.new_side, pairing.terrace, conditions, time)
    + old_bridge.pieces(lettering.old_side, pairing.landing, conditions, time)
    + Side.all.map(side => tools.blade(side, pairing, conditions, time))
}
