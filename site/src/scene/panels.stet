// The side of a bridge is a row of panels: one for each letter, and plain netting out to each bank.
import ../drawing/geometry { Point, noise, rectangle }
import ../drawing/mosaic { Tile, by_color }
import ../drawing/paint { Patch, Ramp }
import ../drawing/piece { Art, Layer, Pose }
import ../rules/font { Cell }
import ../rules/gorge { Along, Curve, Level, rail_height, span }
import ../rules/phrase { Letter, Phrase }
import ./rope { grout }

// The art's origin is on the footway at `x`. Each layer appears when the weavers' reach gets to it.
pub data Panel { name: Literal, x: Along, art: Art }

// A panel is sheared to follow the cables, and never turned, so a letter's stems stay upright and
// can't lean into its neighbor.
pub fn Panel.pose(self, curve: Curve, level: Level) -> Pose {
  slope = F64(curve.slope(@x)) / 1_000.0
  Pose { at: rope.on_footway(curve, level, @x), shear: slope.atan().to_degrees() }
}

pub fn weave(phrase: Phrase, letter_name: Literal, grass: Ramp) -> List<Panel> {
  letters = phrase.letters.filter(letter => not letter.glyph.cells.is_empty()).map(letter => Panel {
    name: letter_name,
    x: (letter.left + letter.right) / 2,
    art: letter_art(letter, phrase.tile_width, grass),
  })

  netting(phrase.letters[0].left - phrase.tile_width, grass) + letters
}

fn from_nearest_bank(x: Int) -> Int { min(x, span - x) }

// Fills this length at each end of the bridge.
fn netting(length: Int, grass: Ramp) -> List<Panel> {
  count = length.ceil_div(260)
  half = length / count / 2
  var panels = List<Panel>()
  for i in 0..count {
    distance = half * (2 * i + 1)
    patches = [-1.0, 1.0].flat_map(side => {
      tie(Point(0.0, -50.0), Point(side * F64(half), -F64(rail_height)), grass)
    })

    art: Art = Frozen.of([Layer { patches, appears_at: distance }])
    for x in [distance, span - distance] { panels.push(Panel { name: "netting", x, art }) }
  }

  panels
}

// A letter is laid a column at a time. All of its grout goes under all of its tiles.
fn letter_art(letter: Letter, tile_width: Int, grass: Ramp) -> Art {
  var beds = List<Layer>(), faces = List<Layer>()
  width = F64(tile_width)
  for column in 0..letter.glyph.columns {
    x = letter.left + column * tile_width + tile_width / 2
    center = F64(x - (letter.left + letter.right) / 2)
    cells = letter.glyph.cells.filter(cell => cell.column == column)
    ties = cells.flat_map(cell => ties_for(cell, letter.glyph.cells, center, grass))
    bed = cells.map(cell => Tile { corners: square(center, cell.row, width, 20.0), color: grout })
    face = cells.map(cell => Tile {
      corners: square(center, cell.row, width, -3.0),
      color: grass.at(0.78 - 0.04 * F64(cell.row) + 0.24 * noise(x, cell.row)),
    })

    beds.push(Layer { patches: ties + by_color(bed), appears_at: from_nearest_bank(x) })
    faces.push(Layer { patches: by_color(face), appears_at: from_nearest_bank(x) })
  }

  Frozen.of(beds + faces)
}

// The top and the height of a row of tiles. Accents and cedillas get shallower rows.
fn row_extent(row: Int) -> (F64, F64) {
  if row < 0 { return (-650.0 + 50.0 * F64(row), 50.0) }
  (-620.0 + 70.0 * F64(row), if row < font.rows { 70.0 } else { 50.0 })
}

fn square(center: F64, row: Int, width: F64, margin: F64) -> List<Point> {
  (top, height) = row_extent(row)
  rectangle(
    center - width / 2.0 - margin,
    top - margin,
    width + 2.0 * margin,
    height + 2.0 * margin,
  )
}

// The outer tiles of a letter's top row are tied to the handrail, and those of its bottom row to
// the footway.
fn ties_for(cell: Cell, cells: [Cell], center: F64, grass: Ramp) -> List<Patch> {
  row = cells.filter(other => other.row == cell.row)
  var patches = List<Patch>()
  if row.first() != cell and row.last() != cell { return patches }
  start = Point(center, row_extent(cell.row).0)
  if cells.all(other => other.row >= cell.row) {
    patches.append(tie(start, Point(center, -F64(rail_height)), grass))
  }

  if cells.all(other => other.row <= cell.row) {
    patches.append(tie(start, Point(center, -30.0), grass))
  }

  patches
}

// A thin cord with a knot at its end. It's kept dark, so that it isn't read as part of a letter.
fn tie(from: Point, to: Point, grass: Ramp) -> List<Patch> {
  half = Point(12.0, 0.0)
  knot = [Point(-34.0, 0.0), Point(0.0, -48.0), Point(34.0, 0.0), Point(0.0, 48.0)]
  [
    Patch([from - half, from + half, to + half, to - half], grass.at(0.12)),
    Patch(knot.map(corner => to + corner), grass.at(0.62)),
  ]
}
