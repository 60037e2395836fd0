// An accent or a tail can be read without zooming.
import ../drawing/geometry { Point }
import ../drawing/piece { Art }
import ../measuring { Bounds, Part, depth_below, parts, placed, sprites, strokes }
import ../rules/bridges { Conditions }
import ../rules/phrase { known }
import ../samples { marked_letters }
import ./panels { weave }
import ./poster { Lettering, frame }
import ./rope { footway_width, old_grass, rail_width }

// In a window of 1280 by 800, the poster is 688 pixels wide.
const pixel = 12_000.0 / 688.0
const rail_height = 1_000

test "SĄ, SIĘ and ŞU hang lower than SA, SIE and SU, and clear of the footway" {
  (amount, age) = (each(0, 100), each("old", "new"))
  words = known("są sa się sie şu su")
  pieces = frame(Lettering(words, words), Conditions { wind: amount, slack: amount }, 34_000)
  footway = strokes(pieces, "{age}-footway")[0]
  gaps = sprites(pieces, "{age}-letter").map(letter => {
    corners = parts(letter.art, :tile).flat_map(tile => tile.corners)
    heights = corners.map(corner => -depth_below(footway, placed(corner, letter.pose)))
    lowest = heights.min() else panic("a letter has no tiles")
    (lowest - F64(footway_width / 2)) / pixel
  })

  for (tailed, plain) in [(1, 3), (6, 9), (10, 12)] {
    expect gaps[tailed] >= 4.0
    expect gaps[plain] - gaps[tailed] >= 7.0
  }
}

fn art_of(character: Str) -> Art {
  side = weave(known(character), "letter", old_grass)
  (side.first_where(panel => panel.name == "letter") else panic("nothing was woven")).art
}

fn boxes(art: Art, part: Part) -> List<Bounds> { parts(art, part).map(it => Bounds(it.corners)) }

fn around(all: [Bounds]) -> Bounds {
  Bounds(all.flat_map(box => [Point(box.left, box.top), Point(box.right, box.bottom)]))
}

fn overlap(a: Bounds, b: Bounds) -> Bool {
  a.left <= b.right and b.left <= a.right and a.top <= b.bottom and b.top <= a.bottom
}

// The tiles that a letter gains with its mark.
fn mark_tiles(plain: Str, marked: Str) -> List<Bounds> {
  own = boxes(art_of(plain), :tile)
  boxes(art_of(marked), :tile).filter(tile => not own.has(tile))
}

test "every mark has a gap between it and the cables, and its letter keeps its height" {
  for (plain, marked) in marked_letters() {
    (letter, mark) = (around(boxes(art_of(plain), :tile)), around(mark_tiles(plain, marked)))
    expect letter.bottom - letter.top >= 27.5 * pixel
    expect mark.bottom < letter.top or mark.top > letter.bottom
    expect mark.top - F64(rail_width / 2 - rail_height) >= 3.0 * pixel
    expect F64(-footway_width / 2) - mark.bottom >= 4.0 * pixel
  }
}

test "no tail can pass for a knot: it's larger than one, and no cord or knot touches it" {
  for (plain, marked) in marked_letters() {
    tiles = mark_tiles(plain, marked)
    tail = around(tiles)
    if tail.top < around(boxes(art_of(plain), :tile)).bottom { continue }
    expect tiles.size >= 3 and tail.bottom - tail.top >= 7.0 * pixel
    expect not boxes(art_of(marked), :knot).any(knot => overlap(knot, tail))

    // A cedilla is as wide as an I, so there a cord has to pass behind it.
    if marked == "I\u{327}" { continue }
    expect not boxes(art_of(marked), :cord).any(cord => overlap(cord, tail))
  }
}

test "every cord runs from the letter itself, and none from its mark alone" {
  for (plain, marked) in marked_letters() {
    (beds, cords) = (boxes(art_of(plain), :bed), boxes(art_of(marked), :cord))
    expect cords.all(cord => beds.any(bed => overlap(cord, bed)))
    expect cords.any(cord => cord.top <= F64(-rail_height))
    expect cords.any(cord => cord.bottom >= F64(-footway_width / 2))
  }
}

test "no cord runs through the dots of a letter such as Ü or Ż" {
  for (plain, marked) in marked_letters() {
    if not (marked.ends_with("\u{307}") or marked.ends_with("\u{308}")) { continue }
    dots = mark_tiles(plain, marked)
    expect not boxes(art_of(marked), :cord).any(cord => dots.any(dot => overlap(cord, dot)))
  }
}

test "no two marks look alike on the same letter" {
  pictures = marked_letters().map(((_, marked)) => {
    known(marked).rows[0].letters[0].glyph.cells.map(cell => (cell.row, cell.column)).sorted()
  })

  expect Set.of(pictures).size == pictures.size
}
