import ../measuring { Bounds, art_polygons, contrast, placed, seen_within }
import ../rules/bridges { Conditions }
import ../rules/story
import ./light { Light }
import ./poster { Lettering, backdrop, frame }

// The room that a line takes, if its characters average half as wide as they're high.
fn line_bounds(line: Int) -> Bounds {
  (size, y) = (F64(font_size), F64(baseline(line)))
  half = F64(credit[line].char_count()) * size / 4.0
  Bounds {
    left: 6_000.0 - half,
    top: y - 0.9 * size,
    right: 6_000.0 + half,
    bottom: y + 0.25 * size,
  }
}

test "the credit names all four communities" {
  expect credit.join(" ")
    .contains(each("Huinchiri", "Chaupibanda", "Choccayhua", "Ccollana Quehue"))
}

test "the credit's lines are large enough, in order, and inside the poster" {
  expect font_size >= 200
  var last_bottom = Bounds(bridge_name().flat_map(tile => tile.corners)).bottom
  for line in 0..credit.size {
    bounds = line_bounds(line)
    expect bounds.left > 0.0 and bounds.top > last_bottom and bounds.bottom < 12_000.0
    last_bottom = bounds.bottom
  }
}

test "the credit stands out from its band in every light" {
  patches = backdrop(Light.all[each(0..Light.all.size)])
  for line in 0..credit.size {
    for (_, behind) in seen_within(patches, line_bounds(line), 40) {
      expect contrast(ink, behind) >= 7.0
    }
  }
}

test "nothing that falls to the river reaches the credit" {
  words = phrase.known(List.filled(each(1, 2), "w".repeat(each(1, 13, 24))).join("|"))
  lettering = Lettering(words, words)
  conditions = Conditions { wind: each(0, 100), slack: 100 }
  for time in 0..=story.round_length by 500 {
    for item in frame(lettering, conditions, time).filter(it => it.opacity > 0.0) {
      points = match item.shape {
        :stroke(stroke) => stroke.points
        :sprite(sprite) =>
          art_polygons(sprite.art).flat_map(it => it.corners).map(it => placed(it, sprite.pose))
      }

      expect Bounds(points).bottom < line_bounds(0).top
    }
  }
}
