// The near cliffs, and the stonework on top of them.
import ../drawing/geometry { Point, crags }
import ../drawing/mosaic { Region, lay }
import ../drawing/paint { Ramp }
import ../rules/crew { Side }
import ../rules/gorge { Level, bank_width, span }
import ./light { Palette }

// The point that's `setback` behind a bank's edge, and `height` above one of its levels.
pub fn on_bank(side: Side, level: Level, setback: F64, height: F64) -> Point {
  edge = if side == :left { bank_width } else { bank_width + span }
  Point(F64(edge) - side.toward_gorge * setback, F64(level.y) - height)
}

// The new cables are made fast to a stone at the back of each terrace.
pub const anchor_setback = 2_070.0

pub fn regions(side: Side, palette: Palette) -> List<Region> {
  [
    cliff(side, palette.rock),
    masonry(side, :terrace, 15, palette.stone),
    masonry(side, :landing, 4, palette.stone),
    post(on_bank(side, :terrace, 60.0, 0.0), 12, palette.stone),
    post(on_bank(side, :landing, 60.0, 0.0), 12, palette.stone),
    post(on_bank(side, :terrace, anchor_setback, 0.0), 2, palette.stone),
  ]
}

fn cliff(side: Side, ramp: Ramp) -> Region {
  seed = 20 + Int(side)
  lay(
    20,
    31,
    ramp.at(0.0),
    (column, row) => {
      strata = column * 14.0 + 45.0 * crags(column / 4.0 + row / 9.0, seed)
      on_bank(side, :landing, column * 185.0 - cliff_jut(row, seed), strata - 500.0 - row * 135.0)
    },
    (row, center, grain) => {
      edge = on_bank(side, :landing, -cliff_jut(F64(row), seed), 0.0)
      rim = 0.3 * (-(center.x - edge.x).abs() / 550.0).exp()
      band = 0.16 * crags(F64(row) / 1.5, 7)
      ramp.at(0.6 - F64(row) * 0.017 + rim + band + 0.07 * grain)
    },
  )
}

// How far the cliff stands out into the gorge, this many rows down.
fn cliff_jut(row: F64, seed: Int) -> F64 {
  row * 30.0 + min(row * 50.0, 230.0) * crags(row / 3.0, seed)
}

// The wall below a terrace is dark, so that the people on the landing show up against it.
fn masonry(side: Side, level: Level, rows: Size, ramp: Ramp) -> Region {
  face = if level == :terrace { 0.22 } else { 0.58 }
  lay(
    8,
    rows,
    ramp.at(0.0),
    (column, row) => on_bank(side, level, column * 285.0, -row * 150.0),
    (row, _, grain) => ramp.at((if row == 0 { 0.85 } else { face }) + 0.11 * grain),
  )
}

// The cables are tied to these.
fn post(foot: Point, stones: Size, ramp: Ramp) -> Region {
  lay(
    stones,
    1,
    ramp.at(0.0),
    (up, across) => foot + Point((across - 0.5) * 170.0, -up * 150.0),
    (_, _, grain) => ramp.at(0.56 + 0.12 * grain),
  )
}
