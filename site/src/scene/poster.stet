// Puts the poster together from its parts.
import ../drawing/mosaic
import ../drawing/paint { Patch }
import ../rules/crew { Side }
import ./banks
import ./caption
import ./landscape
import ./light { Light }

// Everything that never moves.
pub fn backdrop(light: Light) -> List<Patch> {
  palette = light.palette()
  near = Side.all.flat_map(side => banks.regions(side, palette))
  mosaic.stack(landscape.regions(palette) + near + [caption.region()])
}
