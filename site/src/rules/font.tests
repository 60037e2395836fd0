test "no two characters look alike, and each stays in its box" {
  for character, shape in glyphs {
    expect shape.cells.all(cell => 0 <= cell.column < shape.columns and 0 <= cell.row < rows)
    expect glyphs.all((other, other_shape) => other == character or other_shape != shape)
  }
}

test "an accent is centered above its letter" {
  plain = glyph('E') else panic("E has tiles")
  accented = plain.with_mark('\u{301}') else panic("an acute accent has tiles")
  expect accented.cells == plain.cells + [Cell { column: 3, row: -2 }, Cell { column: 2, row: -1 }]
  expect accented.with_mark('\u{302}') is none
}

test "a sheet is read by column and row" {
  comma = glyph(',') else panic("a comma has tiles")
  expect comma.cells.map(cell => (cell.column, cell.row)) == [(1, 4), (1, 5), (0, 6)]
}
