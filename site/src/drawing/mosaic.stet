// Lays tiles in courses that follow a shape's contours, as a mosaicist would.
import colors { Color }
import ./geometry { Point, noise }
import ./paint { Patch, outline, rounded }

pub data Tile { corners: List<Point>, color: Color }

// One part of a picture: a bed of grout, and the tiles that are set in it.
pub data Region { border: List<Point>, grout: Color, tiles: List<Tile> }

// Shrinks a tile to leave room for grout, a little unevenly, as if it were cut by hand.
pub fn cut_tile(corners: [Point], color: Color) -> Tile {
  center = corners[0].toward(corners[2], 0.5)
  seed = rounded(center.x * 7.0 + center.y * 131.0)
  trimmed = List.filled_by(corners.size, i => {
    trim = 6.0 + 15.0 * noise(seed, i)
    corners[i].toward(center, min(trim / (center - corners[i]).length(), 0.5))
  })

  Tile { corners: trimmed, color }
}

// Lays staggered rows on a grid that `place` bends into shape. `color` is given a tile's row and
// center, and a grain from -1 to 1 that varies from tile to tile.
pub fn lay(
  columns: Size,
  rows: Size,
  grout: Color,
  place: fn(F64, F64) -> Point,
  color: fn(Int, Point, F64) -> Color,
) -> Region {
  var tiles = List<Tile>()
  for row in 0..rows {
    (top, bottom) = (F64(row), F64(row + 1))
    for column in 0..columns + row % 2 {
      start = F64(column) - F64(row % 2) / 2.0
      (left, right) = (max(start, 0.0), min(start + 1.0, F64(columns)))
      corners = [place(left, top), place(right, top), place(right, bottom), place(left, bottom)]
      grain = 2.0 * noise(column + columns, row) - 1.0
      tiles.push(cut_tile(corners, color(row, corners[0].toward(corners[2], 0.5), grain)))
    }
  }

  border = List.filled_by(columns, i => place(F64(i), 0.0))
    + List.filled_by(rows, i => place(F64(columns), F64(i)))
    + List.filled_by(columns, i => place(F64(columns - i), F64(rows)))
    + List.filled_by(rows, i => place(0.0, F64(rows - i)))
  Region { border, grout, tiles }
}

// Stacks regions from back to front, and leaves out the tiles that would be covered.
pub fn stack(regions: [Region]) -> List<Patch> {
  var patches = List<Patch>()
  for i, region in regions {
    patches.push(Patch(region.border, region.grout))
    showing = region.tiles.filter(tile => not regions[i + 1..].any(nearer => nearer.covers(tile)))
    patches.append(by_color(showing))
  }

  patches
}

fn Region.covers(self, tile: Tile) -> Bool { tile.corners.all(corner => corner.is_inside(@border)) }

// One patch for all the tiles of each color.
pub fn by_color(tiles: [Tile]) -> List<Patch> {
  var paths = Map<Color, Text>()
  for tile in tiles {
    paths.get_or_insert(tile.color, "").add(outline(tile.corners))
  }

  paths.map((color, path) => Patch { path, color })
}
