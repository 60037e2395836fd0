// Each row of a bridge is a run of panels: one for each letter, and plain netting out to each bank.
import ../drawing/geometry { Point, noise, rectangle }
import ../drawing/mosaic { Tile, by_color }
import ../drawing/paint { Patch, Ramp }
import ../drawing/piece { Art, Layer, Pose }
import ../rules/bands { Band }
import ../rules/font { Cell, Glyph }
import ../rules/gorge { Along, Curve, Level, span }
import ../rules/phrase { Letter, Phrase }
import ./rope { grout }

// The art's origin is on its band's lower line at `x`. Each layer appears when the weavers' reach
// gets to it.
pub data Panel { name: Literal, band: Band, x: Along, art: Art }

// A panel is sheared to follow the cables, and never turned, so a letter's stems stay upright and
// can't lean into its neighbor.
pub fn Panel.pose(self, curve: Curve, level: Level) -> Pose {
  slope = F64(curve.slope(@x)) / 1_000.0
  at = rope.on_footway(curve, level, @x) - Point(0.0, F64(@band.lower_line))
  Pose { at, shear: slope.atan().to_degrees() }
}

pub fn weave(phrase: Phrase, letter_name: Literal, grass: Ramp) -> List<Panel> {
  phrase.rows.flat_map(row => {
    letters = row.letters.filter(letter => not letter.glyph.cells.is_empty()).map(letter => Panel {
      name: letter_name,
      band: row.band,
      x: (letter.left + letter.right) / 2,
      art: letter_art(letter, row.band, phrase.tile_width, grass),
    })

    netting(row.letters[0].left - phrase.tile_width, row.band, grass) + letters
  })
}

fn from_nearest_bank(x: Int) -> Int { min(x, span - x) }

// Fills this length at each end of the bridge.
fn netting(length: Int, band: Band, grass: Ramp) -> List<Panel> {
  count = length.ceil_div(260)
  half = length / count / 2
  var panels = List<Panel>()
  for i in 0..count {
    distance = half * (2 * i + 1)
    patches = [-1.0, 1.0].flat_map(side => {
      Cable.upper.tie(band, Point(0.0, Cable.lower.knot_y(band)), side * F64(half), grass)
    })

    art: Art = Frozen.of([Layer { patches, appears_at: distance }])
    for x in [distance, span - distance] { panels.push(Panel { name: "netting", band, x, art }) }
  }

  panels
}

// A letter is laid a column at a time. All of its grout goes under all of its tiles.
fn letter_art(letter: Letter, band: Band, tile_width: Int, grass: Ramp) -> Art {
  var beds = List<Layer>(), faces = List<Layer>()
  width = F64(tile_width)
  tied = Cable.all.flat_map(cable => tied_cells(letter.glyph, cable).map(cell => (cell, cable)))
  for column in 0..letter.glyph.columns {
    x = letter.left + column * tile_width + tile_width / 2
    center = F64(x - (letter.left + letter.right) / 2)
    cells = letter.glyph.cells.filter(cell => cell.column == column)
    ties = tied.filter(((cell, _)) => cell.column == column).flat_map(((cell, cable)) => {
      cable.tie(band, Point(center, -F64(band.extent(cell.row).0)), center, grass)
    })

    bed = cells.map(cell => Tile {
      corners: square(band, center, cell.row, width, 20.0),
      color: grout,
    })

    face = cells.map(cell => Tile {
      corners: square(band, center, cell.row, width, -3.0),
      color: grass.at(paleness(cell.row) + 0.24 * noise(x, cell.row)),
    })

    beds.push(Layer { patches: ties + by_color(bed), appears_at: from_nearest_bank(x) })
    faces.push(Layer { patches: by_color(face), appears_at: from_nearest_bank(x) })
  }

  Frozen.of(beds + faces)
}

// A letter darkens toward its foot, but a tail is pale, which sets it off from the cords.
fn paleness(row: Int) -> F64 {
  if row < font.rows { 0.78 - 0.04 * F64(row) } else { 0.82 }
}

fn square(band: Band, center: F64, row: Int, width: F64, margin: F64) -> List<Point> {
  (top, height) = band.extent(row)
  rectangle(
    center - width / 2.0 - margin,
    -F64(top) - margin,
    width + 2.0 * margin,
    F64(height) + 2.0 * margin,
  )
}

// The lines above and below a letter. `direction` is the way that rows of tiles run toward one.
table Cable | direction: Int {
  upper     | -1
  lower     | 1
}

fn Cable.is_middle_cord(self, band: Band) -> Bool {
  (self, band) is (:upper, :bottom) | (:lower, :top)
}

fn Cable.knot_y(self, band: Band) -> F64 {
  if self == :upper { return -F64(band.height()) }
  if @is_middle_cord(band) { 0.0 } else { -30.0 }
}

// A letter is tied by its own tiles, and never by its mark. Of those whose cords would keep
// clearest of the mark, it's the outer ones in the row nearest the cable.
fn tied_cells(glyph: Glyph, cable: Cable) -> List<Cell> {
  own = glyph.cells.filter(cell => 0 <= cell.row < font.rows)
  mark = glyph.cells.filter(cell => not own.has(cell) and cell.row * cable.direction > 0)
  ranked = own.map(cell => ((clearance(cell.column, mark), cell.row * cable.direction), cell))
  top_rank = ranked.map(((rank, _)) => rank).max()
  best = ranked.filter(((rank, _)) => rank == top_rank).map(((_, cell)) => cell)
  best.filter(cell => cell == best.first() or cell == best.last())
}

// From worst to best, a cord in this column runs behind the mark, between its tiles, right beside
// it or well clear of it.
fn clearance(column: Int, mark: [Cell]) -> Int {
  offsets = mark.map(cell => cell.column - column)
  if offsets.has(0) { return 0 }
  if offsets.has(-1) and offsets.has(1) { return 1 }
  if offsets.has(-1) or offsets.has(1) { 2 } else { 3 }
}

// A thin cord with a knot at its end. It's kept dark, so that it isn't read as part of a letter.
// A knot on the middle cord is flatter, to keep clear of the other row's accents or tails.
fn Cable.tie(self, band: Band, from: Point, knot_x: F64, grass: Ramp) -> List<Patch> {
  (to, half) = (Point(knot_x, @knot_y(band)), Point(12.0, 0.0))
  bulge = if @is_middle_cord(band) { 26.0 } else { 48.0 }
  knot = [Point(-34.0, 0.0), Point(0.0, -bulge), Point(34.0, 0.0), Point(0.0, bulge)]
  [
    Patch([from - half, from + half, to + half, to - half], grass.at(0.06)),
    Patch(knot.map(corner => to + corner), grass.at(0.62)),
  ]
}
