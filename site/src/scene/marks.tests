// An accent or a tail can be read without zooming.
import ../drawing/geometry { Point }
import ../drawing/piece { Art }
import ../measuring { Bounds, Part, depth_below, lines_by_row, parts, placed, sprites, strokes }
import ../rules/bridges { Conditions }
import ../rules/phrase { known }
import ../samples { marked_letters }
import ./panels { weave }
import ./poster { Lettering, frame }
import ./rope { footway_width, middle_width, old_grass, rail_width }

// In a window of 1280 by 800, the poster is 688 pixels wide.
const pixel = 12_000.0 / 688.0

// Where a row hangs: how far apart its lines are, half the thickness of each, and how tall its
// capitals have to be.
table Place | height: F64 | upper_radius: F64 | lower_radius: F64 | capital: F64 {
  alone     | 1_000.0     | 29.0              | 52.0              | 27.5 * pixel
  top       | 835.0       | 29.0              | 17.0              | 0.03 * 12_000.0
  bottom    | 865.0       | 17.0              | 52.0              | 0.03 * 12_000.0
}

expect [rail_width, middle_width, footway_width] == [58, 34, 104]

test "SĄ, SIĘ and ŞU hang lower than SA, SIE and SU, and clear of the footway" {
  (amount, age) = (each(0, 100), each("old", "new"))
  words = known("są sa się sie şu su")
  pieces = frame(Lettering(words, words), Conditions { wind: amount, slack: amount }, 34_000)
  footway = strokes(pieces, "{age}-footway")[0]
  gaps = sprites(pieces, "{age}-letter").map(letter => {
    corners = parts(letter.art, :tile).flat_map(tile => tile.corners)
    heights = corners.map(corner => -depth_below(footway, placed(corner, letter.pose)))
    lowest = heights.min() else panic("a letter has no tiles")
    (lowest - F64(footway_width / 2)) / pixel
  })

  for (tailed, plain) in [(1, 3), (6, 9), (10, 12)] {
    expect gaps[tailed] >= 4.0
    expect gaps[plain] - gaps[tailed] >= 7.0
  }
}

test "each tail and accent of two rows has a gap from the middle cord, its knots and the other row" {
  (amount, age) = (each(0, 100), each("old", "new"))
  words = known(each("są sa się şu su | él el ño no ü u", "{"ç".repeat(13)}|{"ő".repeat(13)}"))
  pieces = frame(Lettering(words, words), Conditions { wind: amount, slack: amount }, 38_800)
  [(middle, _), (footway, _)] = lines_by_row(pieces, age) else panic("there aren't two rows")
  for (lower, side, least) in [(middle, -1.0, 4.0), (footway, 1.0, 3.0)] {
    corners = lower.carrying(pieces, "{age}-letter").flat_map(letter => {
      parts(letter.art, :tile).flat_map(tile => tile.corners).map(it => placed(it, letter.pose))
    })

    gap = corners.map(it => side * depth_below(middle.points, it)).min() else panic("no tiles")
    expect least * pixel <= gap - middle.radius < 5.0 * pixel
  }

  for letter in sprites(pieces, "{age}-letter") {
    for knot in parts(letter.art, :knot) {
      depths = knot.corners.map(it => depth_below(middle.points, placed(it, letter.pose)).abs())
      expect depths.all(depth => depth < 35.0) or depths.all(depth => depth > 700.0)
    }
  }
}

fn Place.art_of(self, character: Str) -> Art {
  words = known(if self == :alone { character } else { "{character}|{character}" })
  letters = weave(words, "letter", old_grass).filter(panel => panel.name == "letter")
  letters[if self == :bottom { 1 } else { 0 }].art
}

fn boxes(art: Art, part: Part) -> List<Bounds> { parts(art, part).map(it => Bounds(it.corners)) }

fn around(all: [Bounds]) -> Bounds {
  Bounds(all.flat_map(box => [Point(box.left, box.top), Point(box.right, box.bottom)]))
}

fn overlap(a: Bounds, b: Bounds) -> Bool {
  a.left <= b.right and b.left <= a.right and a.top <= b.bottom and b.top <= a.bottom
}

// The tiles that a letter gains with its mark.
fn Place.mark_tiles(self, plain: Str, marked: Str) -> List<Bounds> {
  own = boxes(@art_of(plain), :tile)
  boxes(@art_of(marked), :tile).filter(tile => not own.has(tile))
}

test "every mark has a gap between it and the cables, and its letter keeps its height" {
  place = each(Place.alone, Place.top, Place.bottom)
  for (plain, marked) in marked_letters() {
    (letter, mark) =
      (around(boxes(place.art_of(plain), :tile)), around(place.mark_tiles(plain, marked)))
    expect letter.bottom - letter.top >= place.capital
    expect mark.bottom < letter.top or mark.top > letter.bottom
    expect mark.top - (place.upper_radius - place.height) >= 3.0 * pixel
    expect -place.lower_radius - mark.bottom >= 4.0 * pixel
  }
}

test "no tail can pass for a knot: it's larger than one, and no cord or knot touches it" {
  place = each(Place.alone, Place.top, Place.bottom)
  for (plain, marked) in marked_letters() {
    tiles = place.mark_tiles(plain, marked)
    tail = around(tiles)
    if tail.top < around(boxes(place.art_of(plain), :tile)).bottom { continue }
    expect tiles.size >= 3 and tail.bottom - tail.top >= 7.0 * pixel
    expect not boxes(place.art_of(marked), :knot).any(knot => overlap(knot, tail))

    // A cedilla is as wide as an I, so there a cord has to pass behind it.
    if marked == "I\u{327}" { continue }
    expect not boxes(place.art_of(marked), :cord).any(cord => overlap(cord, tail))
  }
}

test "every cord runs from the letter itself, and none from its mark alone" {
  place = each(Place.alone, Place.top, Place.bottom)
  for (plain, marked) in marked_letters() {
    (beds, cords) = (boxes(place.art_of(plain), :bed), boxes(place.art_of(marked), :cord))
    expect cords.all(cord => beds.any(bed => overlap(cord, bed)))
    expect cords.any(cord => cord.top <= -place.height)
    expect cords.any(cord => cord.bottom >= -place.lower_radius)
  }
}

test "no cord runs through the dots of a letter such as Ü or Ż" {
  place = each(Place.alone, Place.top, Place.bottom)
  for (plain, marked) in marked_letters() {
    if not (marked.ends_with("\u{307}") or marked.ends_with("\u{308}")) { continue }
    dots = place.mark_tiles(plain, marked)
    expect not boxes(place.art_of(marked), :cord).any(cord => dots.any(dot => overlap(cord, dot)))
  }
}

test "no two marks look alike on the same letter" {
  pictures = marked_letters().map(((_, marked)) => {
    known(marked).rows[0].letters[0].glyph.cells.map(cell => (cell.row, cell.column)).sorted()
  })

  expect Set.of(pictures).size == pictures.size
}
