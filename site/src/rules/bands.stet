// The side of a bridge has a band for each row of letters, between two of its lines. The lines are
// the footway, the handrail and any middle cord, and all of them hang in the same curve.
import ./font
import ./gorge { Along, Curve, Level }

// Heights are measured up from the footway.
pub const middle_height = 865

// `first_line` is the nearest one above the footway.
pub table Rows | rail_height: Int | first_line: Int {
  one          | 1_000            | 1_000
  two          | 1_700            | middle_height
}

// Each bridge has its own number of rows. The old one is at the landings.
pub data Pairing { terrace: Rows, landing: Rows }

pub fn Pairing.at(self, level: Level) -> Rows {
  if level == :terrace { @terrace } else { @landing }
}

// There's room in a band for a letter, with an accent above it or a tail below. `capital_top` is
// measured up from the lower line.
pub table Band | lower_line: Int | upper_line: Int | capital_top: Int | tile_height: Int
    | tail_height: Int {
  only   | 0             | Rows.one.rail_height | 790 | 70 | 70
  top    | middle_height | Rows.two.rail_height | 614 | 56 | 65
  bottom | 0             | middle_height        | 652 | 56 | 65
}

pub fn Band.height(self) -> Int { @upper_line - @lower_line }

// How far a glyph's row of tiles starts above the lower line, and how deep it is. Accents get
// shallower rows, and a tail's are never too shallow to be seen.
pub fn Band.extent(self, row: Int) -> (Int, Int) {
  if row < 0 { return (@capital_top + 30 - 50 * row, 50) }
  if row < font.rows { return (@capital_top - @tile_height * row, @tile_height) }
  (@capital_top - @tile_height * font.rows - @tail_height * (row - font.rows), @tail_height)
}

// A capital is over 3% of the poster's height, and on one row it's over 4%.
pub proof fn capitals_are_tall_enough(band: Band) {
  spec height = band.extent(0).0 - band.extent(6).0 + band.extent(6).1
  claim 100 * height > (if band == :only { 4 } else { 3 }) * gorge.poster_size
}

// A row of a glyph's tiles, from an accent's first to a tail's last, in a letter that's centered on
// `middle`.
pub spec data Course { band: Band, row: Int, middle: Along }

spec fn Course.passes(self, x: Along) -> Bool { -2 <= @row <= 8 and (x - @middle).abs() <= 225 }

// How far its top and bottom edges are above the footway at `x`, in thousandths. A letter is
// sheared along a straight line, from which the footway bends away.
spec fn Course.edges(self, curve: Curve, x: Along) -> (Int, Int) {
  bend = 1_000 * (curve.sag(x) - curve.sag(@middle)) - curve.slope(@middle) * (x - @middle)
  (top, depth) = @band.extent(@row)
  (1_000 * (@band.lower_line + top) + bend, 1_000 * (@band.lower_line + top - depth) + bend)
}

// However a bridge hangs, every tile is at least 70 from the lines above and below it.
pub proof fn tiles_keep_to_their_band(course: Course, curve: Curve, x: Along) {
  require course.passes(x)

  spec edges = course.edges(curve, x)
  claim edges.0 <= 1_000 * (course.band.upper_line - 70)
  claim edges.1 >= 1_000 * (course.band.lower_line + 70)

  gorge.the_slope_follows_the_sag(curve, course.middle, x)
}

// Even a tail that's right above an accent stays well clear of it.
pub proof fn rows_never_touch(upper: Course, lower: Course, curve: Curve, x: Along) {
  require upper.band == :top and lower.band == :bottom and upper.passes(x) and lower.passes(x)
  claim upper.edges(curve, x).1 - lower.edges(curve, x).0 >= 1_000 * 140

  tiles_keep_to_their_band(upper, curve, x)
  tiles_keep_to_their_band(lower, curve, x)
}
