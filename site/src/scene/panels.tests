import ../measuring { numbers }

// Reads a letter's bright, square tiles back as rows of text.
fn picture(panel: Panel) -> Text {
  var rows = List.filled(7, List.filled(5, u8('.')))
  for patch in panel.art.value[5..].flat_map(layer => layer.patches) {
    for corners in numbers(patch.path).chunks(8) {
      column = paint.rounded((corners[0] + 225.0) / 90.0)
      rows[paint.rounded((corners[1] + 790.0) / 70.0)][column] = '#'
    }
  }

  rows.map(row => row.utf8_lossy()).join(" ")
}

test "the tiles spell the phrase" {
  letters = weave(Phrase("f r"), "letter", rope.old_grass).filter(panel => panel.name == "letter")
  expect letters.map(panel => panel.x) == [3_350, 4_250]
  expect letters.map(picture)
    == ["##### #.... #.... ####. #.... #.... #....", "####. #...# #...# ####. #.#.. #..#. #...#"]
}

test "every row of tiles is clear of both cables" {
  band = Band.all[each(0..Band.all.size)]
  (top, height) = band.extent(each(-2..=8))
  expect top <= band.height() - rope.rail_width / 2
  expect top - height >= rope.footway_width / 2
}

test "a phrase of any length has netting at both ends" {
  side = weave(Phrase(each("w", ".").repeat(each(1, 13, 24))), "letter", rope.old_grass)
  expect side.min_by(panel => panel.x)?.name == "netting"
  expect side.max_by(panel => panel.x)?.name == "netting"
}
