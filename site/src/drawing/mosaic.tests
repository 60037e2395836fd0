import ./paint { Ramp, hex }

const black = hex("#000000")

fn wall(columns: Size, rows: Size) -> Region {
  lay(columns, rows, black, (column, row) => Point(column, row) * 100.0, (_, _, _) => black)
}

test "every other row starts and ends with half a tile, and all stay within the border" {
  region = wall(3, 2)
  expect region.tiles.size == 3 + 4
  expect region.tiles.all(tile => region.covers(tile))
}

test "tiles behind a nearer region are left out" {
  shapes = stack([wall(5, 1), wall(2, 1)]).map(patch => patch.path.bytes.count(byte => byte == 'M'))
  expect shapes == [1, 3, 1, 2]
}

expect Ramp("#000000 #804020").at(0.5) == hex("#402010")
expect Ramp("#000000 #804020").at(7.0) == hex("#804020")
