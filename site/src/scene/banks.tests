import ../drawing/paint { Patch }
import ../measuring { Bounds, seen_within }
import ./light { Light }
import ./poster { backdrop }

fn shows_only_stone(patches: [Patch], area: Bounds) -> Bool {
  stone = Light.dawn.palette().stone
  shades = List.filled_by(101, level => stone.at(F64(level) / 100.0))
  seen_within(patches, area, 40).all(((_, color)) => shades.has(color))
}

// The other tests take it on trust that there's ground at these heights.
test "there's stone under each level of both banks, and a post for each handrail" {
  patches = backdrop(:dawn)
  for (back, edge, post_x) in [(0.0, 2_195.0, 2_190.0), (12_000.0, 9_805.0, 9_810.0)] {
    for y in [4_400.0, 6_600.0] {
      expect shows_only_stone(patches, Bounds([Point(back, y + 2.0), Point(edge, y + 300.0)]))
      expect shows_only_stone(patches, Bounds([Point(post_x, y - 1_700.0), Point(post_x, y)]))
    }

    expect not shows_only_stone(patches, Bounds([Point(back, 4_390.0), Point(edge, 4_390.0)]))
  }
}
