// The band along the poster's foot, which credits the people who renew the real bridge.
import ../drawing/geometry { Point, noise, rectangle }
import ../drawing/mosaic { Region, Tile, cut_tile }
import ../drawing/paint { Ramp, hex }
import ../rules/gorge { bank_width, poster_size }
import ../rules/phrase

pub const credit = [
  "After the grass bridge over the Apurímac River in Peru, renewed each year by the",
  "Quechua communities of Huinchiri, Chaupibanda, Choccayhua and Ccollana Quehue.",
]

pub const ink = hex("#f3e6cc")
pub const font_size = 235
pub const font_family: Literal = "Georgia, 'Times New Roman', serif"

pub fn baseline(line: Int) -> Int { 11_480 + 300 * line }

const top = 10_450.0

pub fn region() -> Region {
  border = rectangle(0.0, top, F64(poster_size), F64(poster_size) - top)
  Region { border, grout: hex("#1a1220"), tiles: zigzag() + bridge_name() }
}

fn zigzag() -> List<Tile> {
  yarns = [hex("#1f7f86"), hex("#f2c14e"), hex("#b8323a")]
  var tiles = List<Tile>()
  for column in 0..poster_size / 75 {
    for row in 0..3 {
      corners = rectangle(F64(column) * 75.0, top + F64(row) * 75.0, 75.0, 75.0)
      tiles.push(cut_tile(corners, yarns[1 + (row - (column % 4 - 2).abs()).clamp(-1, 1)]))
    }
  }

  tiles
}

fn bridge_name() -> List<Tile> {
  name = phrase.known("Q'eswachaka")
  gold = Ramp("#e9b23c #ffe9a8")
  size = F64(name.tile_width) / 2.0
  name.rows[0].letters.flat_map(letter => {
    left = F64(poster_size / 2 + bank_width + letter.left) / 2.0
    letter.glyph.cells.map(cell => Tile {
      corners: rectangle(
        left + F64(cell.column) * size,
        10_830.0 + F64(cell.row) * size,
        size - 5.0,
        size - 5.0,
      ),
      color: gold.at(noise(letter.left + cell.column, cell.row)),
    })
  })
}
