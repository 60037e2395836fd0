// An accent or a tail can be read without zooming.
import ../measuring { depth_below, parts, placed, sprites, strokes }
import ../rules/bridges { Conditions }
import ../rules/phrase { known }
import ./poster { Lettering, frame }
import ./rope { footway_width }

// In a window of 1280 by 800, the poster is 688 pixels wide.
const pixel = 12_000.0 / 688.0

test "SĄ, SIĘ and ŞU hang lower than SA, SIE and SU, and clear of the footway" {
  (amount, age) = (each(0, 100), each("old", "new"))
  words = known("są sa się sie şu su")
  pieces = frame(Lettering(words, words), Conditions { wind: amount, slack: amount }, 34_000)
  footway = strokes(pieces, "{age}-footway")[0]
  gaps = sprites(pieces, "{age}-letter").map(letter => {
    corners = parts(letter.art, :tile).flat_map(tile => tile.corners)
    heights = corners.map(corner => -depth_below(footway, placed(corner, letter.pose)))
    lowest = heights.min() else panic("a letter has no tiles")
    (lowest - F64(footway_width / 2)) / pixel
  })

  for (tailed, plain) in [(1, 3), (6, 9), (10, 12)] {
    expect gaps[tailed] >= 4.0
    expect gaps[plain] - gaps[tailed] >= 7.0
  }
}
