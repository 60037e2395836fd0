// Nothing is drawn in front of the words.
import ../drawing/geometry { Point }
import ../drawing/piece { Piece, Stroke }
import ../measuring { Bounds, art_polygons, middle_of, parts, placed, sprites }
import ../rules/bridges { Conditions, cut_time }
import ../rules/phrase { known }
import ../rules/story { Time }
import ../samples { Keystrokes, calm, full_rows, phrase_of }
import ./poster { Lettering, frame }

// Points along a stroke, closer together than any pen is wide.
fn traced(stroke: Stroke) -> List<Point> {
  if stroke.course == :curved { return along(stroke.points) }
  List.filled_by(stroke.points.size - 1, i => i).flat_map(i => along(stroke.points[i..i + 2]))
}

fn along(bezier: [Point]) -> List<Point> {
  steps = ((bezier[bezier.size - 1] - bezier[0]).length() / 25.0).to_int_clamped(20, 500)
  List.filled_by(steps + 1, step => {
    var points: List<Point> = bezier
    while points.size > 1 {
      points = List.filled_by(
        points.size - 1,
        i => points[i].toward(points[i + 1], F64(step) / F64(steps)),
      )
    }

    points[0]
  })
}

fn covers_any(item: Piece, spots: [Point]) -> Bool {
  match item.shape {
    :sprite(sprite) => {
      shapes =
        art_polygons(sprite.art).map(it => it.corners.map(corner => placed(corner, sprite.pose)))
      bounds = Bounds(shapes.flat_map(shape => shape))
      spots.any(spot => bounds.has(spot) and shapes.any(shape => spot.is_inside(shape)))
    }
    :stroke(stroke) => {
      radius = F64(stroke.pens.map(pen => pen.width).max() else panic("no pens")) / 2.0
      traced(stroke).any(point => spots.any(spot => (spot - point).length() <= radius))
    }
  }
}

// The names of the pieces that hide the middle of a hanging letter's tile.
fn in_the_way(lettering: Lettering, conditions: Conditions, time: Time) -> List<Text> {
  var spots = List<Point>(), names = List<Text>()
  for item in frame(lettering, conditions, time).filter(it => it.opacity > 0.0) {
    if not spots.is_empty() and covers_any(item, spots) { names.push(item.name) }
    has_fallen = cut_time < time <= story.length
    is_hanging = item.name == "new-letter" or (item.name == "old-letter" and not has_fallen)
    if is_hanging and item.shape is :sprite(letter) {
      for tile in parts(letter.art, :tile) { spots.push(placed(middle_of(tile), letter.pose)) }
    }
  }

  expect not spots.is_empty()
  names
}

test "nothing passes in front of a hanging letter, even as the old bridge falls" {
  (old_row, new_row) = ("ñ&".repeat(12), "wé".repeat(12))
  (old_text, new_text) = each((old_row, new_row), ("{"ç".repeat(24)}|ñ", "ç|{"é".repeat(24)}"))
  lettering = Lettering(known(old_text), known(new_text))
  conditions = Conditions { wind: each(0, 100), slack: each(0, 100) }
  for time in 0..=story.round_length by 1_000 {
    expect in_the_way(lettering, conditions, time) == []
  }

  for time in cut_time..cut_time + 1_500 by 100 {
    expect in_the_way(lettering, conditions, time) == []
  }
}

test "nothing hides any phrase" (keystrokes: Keystrokes, conditions: Conditions, time: Time) {
  words = phrase_of(keystrokes)
  expect in_the_way(Lettering(words, words), conditions, time) == []
}

test "a letter's tiles lie on top of its grout and its ties" (keystrokes: Keystrokes) {
  words = phrase_of(keystrokes)
  pieces = frame(Lettering(words, words), calm, 0)
  for letter in sprites(pieces, "old-letter") {
    shapes = art_polygons(letter.art)
    for tile in parts(letter.art, :tile) {
      middle = middle_of(tile)
      expect shapes.last_where(shape => middle.is_inside(shape.corners)) == tile
    }
  }
}

test "for the two seconds before the old bridge falls, no part of anyone is behind a letter" {
  words = known(each("w".repeat(24), full_rows))
  conditions = Conditions { wind: each(0, 100), slack: each(0, 100) }
  for time in cut_time - 2_000..=cut_time by 100 {
    pieces = frame(Lettering(words, words), conditions, time)
    letters = sprites(pieces, "old-letter") + sprites(pieces, "new-letter")
    spots = letters.flat_map(letter => {
      parts(letter.art, :tile).map(tile => placed(middle_of(tile), letter.pose))
    })

    expect letters.size == 48 * words.rows.size
    for item in pieces.filter(it => it.name is "person" | "arm" | "leg" | "blade") {
      expect not covers_any(item, spots)
    }
  }
}

test "no blade passes in front of a letter on its way to the handrail, or down from it" {
  words = known(each("w".repeat(24), full_rows))
  conditions = Conditions { wind: 0, slack: each(0, 100) }
  lettering = Lettering(words, known("a"))
  for time in 37_000..39_300 by 50 { expect in_the_way(lettering, conditions, time) == [] }
}
