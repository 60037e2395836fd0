// The distant parts of the mosaic: the sky, the peaks, the far gorge and the river.
import colors { Color }
import math { pi }
import ../drawing/geometry { Point, between, crags, noise, rectangle }
import ../drawing/mosaic { Region, Tile, cut_tile, lay }
import ../drawing/paint { Ramp, blend, hex, rounded }
import ../rules/gorge
import ./light { Palette }

const width = F64(gorge.poster_size)
const tile = 150.0
const columns = rounded(width / tile)

// From back to front.
pub fn regions(palette: Palette) -> List<Region> {
  distance: List<Region> = [
    sky(palette.sky),
    sun_disk(),
    peaks(palette.peaks),
    ridge(palette.gorge),
    river(palette.river),
  ]
  distance + List.filled_by(spurs.size, index => spur(index, palette.gorge))
}

const sun = Point(7_350.0, 1_150.0)
const sun_rings = 4
const sunlight = Ramp("#fffdf0 #ffefb0")

fn sky(ramp: Ramp) -> Region {
  border = rectangle(-tile, -tile, width + 2.0 * tile, 3_000.0)
  tiles = rings(sun_rings, 54, (ring, angle, grain) => {
    ray = 0.035 * (angle * 14.0).sin().sign()
    ramp.at(F64(ring) / 48.0 + ray + 0.045 * grain)
  })

  Region {
    border,
    grout: blend(ramp.at(0.6), hex("#30203a"), 0.3),
    tiles: tiles.filter(it => it.corners.any(corner => corner.is_inside(border))),
  }
}

fn sun_disk() -> Region {
  Region {
    border: List.filled_by(
      36,
      i => sun + Point.polar(F64(sun_rings) * tile, F64(10 * i).to_radians()),
    ),
    grout: hex("#f2b552"),
    tiles: rings(0, sun_rings, (ring, _, grain) => sunlight.at(F64(ring) / 4.0 + 0.2 * grain)),
  }
}

// Lays tiles in rings around the sun. `color` is given a tile's ring, angle and grain.
fn rings(first: Int, end: Int, color: fn(Int, F64, F64) -> Color) -> List<Tile> {
  var tiles = List<Tile>()
  for ring in first..end {
    (inner, outer) = (F64(ring) * tile, F64(ring + 1) * tile)
    count = rounded(2.0 * pi * outer / tile)
    step = 2.0 * pi / F64(count)
    for i in 0..count {
      angle = step * (F64(i) + noise(ring, 0))
      corners = [(inner, angle), (outer, angle), (outer, angle + step), (inner, angle + step)].map(
        ((radius, direction)) => sun + Point.polar(radius, direction)
      )
      tiles.push(cut_tile(corners, color(ring, angle, 2.0 * noise(i, ring) - 1.0)))
    }
  }

  tiles
}

fn peak_line(x: F64) -> F64 {
  saddle = 330.0 * (-((x - sun.x + 500.0) / 2_000.0).powi(2)).exp()
  1_600.0 + saddle + 470.0 * crags(x / 900.0, 12) + 90.0 * crags(x / 300.0, 2)
}

fn peaks(ramp: Ramp) -> Region {
  lay(
    columns,
    15,
    blend(ramp.at(0.0), hex("#000000"), 0.25),
    (column, row) => Point(column * tile, peak_line(column * tile) + row * 130.0),
    (row, center, grain) => {
      slope = (peak_line(center.x + 200.0) - peak_line(center.x - 200.0)) / 400.0
      sunward = (slope * (sun.x - center.x).sign()).clamp(-0.3, 0.3)
      is_snow = center.y + F64(row) * 40.0 + grain * 110.0 < 2_080.0
      ramp.at((if is_snow { 0.8 } else { 0.28 - F64(row) * 0.02 }) + 0.4 * sunward + 0.06 * grain)
    },
  )
}

fn ridge(ramp: Ramp) -> Region {
  lay(
    columns,
    40,
    ramp.at(0.25),
    (column, row) => {
      notch = 500.0 * (-((column - 40.0) / 17.0).powi(2)).exp()
      Point(column * tile, 2_300.0 + notch + 100.0 * crags(column / 5.0, 3) + row * tile)
    },
    (row, center, grain) => ramp.at(
      (if row == 0 { 0.78 } else { 0.56 }) + mist(center) + 0.06 * grain
    ),
  )
}

// Mist lightens the depths of the gorge, below where any letter hangs.
fn mist(point: Point) -> F64 { 0.5 * between(point.y, 7_450.0, 8_400.0) }

fn river(ramp: Ramp) -> Region {
  lay(
    32,
    32,
    ramp.at(0.0),
    (column, row) => {
      ripple = 40.0 * (column * 0.9 + row * 0.35).sin()
      Point(2_640.0 + column * 210.0, 7_900.0 + row * (70.0 + row * 0.7) + ripple)
    },
    (row, center, grain) => {
      current = crags(center.x / 700.0, row)
      ramp.at(0.78 - F64(row) * 0.016 + 0.17 * current + 0.08 * grain)
    },
  )
}

// The gorge's walls overlap from alternate sides. Each runs from its crest down to the river.
const spurs = [
  (Point(10_300.0, 3_500.0), Point(5_750.0, 8_120.0)),
  (Point(1_400.0, 3_500.0), Point(5_650.0, 8_400.0)),
  (Point(10_900.0, 4_500.0), Point(6_350.0, 8_850.0)),
  (Point(1_000.0, 4_800.0), Point(5_100.0, 9_350.0)),
  (Point(10_900.0, 6_000.0), Point(7_450.0, 9_950.0)),
  (Point(1_300.0, 6_700.0), Point(4_250.0, 10_350.0)),
]

fn spur(index: Int, ramp: Ramp) -> Region {
  (crest, foot) = spurs[index]
  count = rounded((foot - crest).length() / tile)
  along = (foot - crest) / F64(count)

  // Rows step back from the river almost level, which makes a shore of the spur's lower edge.
  inward = Point(-along.x.sign() * 150.0, 52.0)
  nearness = F64(index / 2) / 2.0
  lay(
    count,
    if index < 2 { 24 } else { 20 },
    blend(ramp.at(0.2 - 0.2 * nearness), hex("#000000"), 0.2),
    (column, row) => crest + along * column + inward * (row + 0.8 * crags(column / 4.0, index)),
    (row, center, grain) => {
      rim = 0.26 / F64(row + 1)
      ramp.at(0.34 - 0.3 * nearness + rim + mist(center) * 0.8 * (1.0 - nearness) + 0.06 * grain)
    },
  )
}
