// Each letter is knotted to the line above it and the line below.
import ../drawing/geometry { Point }
import ../drawing/piece { Piece, Sprite }
import ../measuring {
  Body, Bounds, Line, depth_below, lines_by_row, middle_of, parts, placed, sprites,
}
import ../rules/bridges { Conditions }
import ../rules/phrase { Phrase, known }
import ../rules/story { Phase, Time }
import ../samples { Keystrokes, alphabet, calm, gale, letter_count, marked_letters, phrase_of }
import ./poster { Lettering, frame }

// The middles of the knots that a cord joins to one of the letter's tiles.
fn tied_knots(letter: Sprite) -> List<Point> {
  beds = parts(letter.art, :bed).map(bed => Bounds(bed.corners))
  cords = parts(letter.art, :cord)
    .filter(cord => cord.corners.any(corner => beds.any(bed => bed.has(corner))))
    .map(cord => Bounds(cord.corners))
  parts(letter.art, :knot)
    .map(middle_of)
    .filter(middle => cords.any(cord => cord.has(middle)))
    .map(middle => placed(middle, letter.pose))
}

fn expect_knotted(words: Phrase, age: Str, conditions: Conditions, time: Time) {
  pieces = frame(Lettering(words, words), conditions, time)
  rows = lines_by_row(pieces, age)
  expect rows.size == words.rows.size
  expect rows.sum(((lower, _)) => lower.carrying(pieces, "{age}-letter").size)
    == letter_count(words)
  for (lower, upper) in rows {
    for letter in lower.carrying(pieces, "{age}-letter") {
      knots = tied_knots(letter)
      expect knots.any(knot => upper.has(knot)) and knots.any(knot => lower.has(knot))
      for corner in parts(letter.art, :tile).flat_map(tile => tile.corners) {
        expect depth_below(upper.points, placed(corner, letter.pose)) > upper.radius
        expect depth_below(lower.points, placed(corner, letter.pose)) < -lower.radius
      }
    }
  }
}

test "every character is tied to both cables and touches neither, where they sag most" {
  rows = each(1, 2)
  for character in alphabet {
    // Thirteen wide letters in the largest tiles reach the steep ends of a bridge.
    words = known(List.filled(rows, character.repeat(13)).join("|"))
    expect_knotted(words, "old", gale, 3_800)
    expect_knotted(words, "new", gale, 40_600)
  }
}

test "any phrase is knotted on both bridges" (
  keystrokes: Keystrokes,
  conditions: Conditions,
  time: Time,
) {
  old_time = if time >= Phase.clearing.start { time } else { min(time, bridges.cut_time) }
  expect_knotted(phrase_of(keystrokes), "old", conditions, old_time)
  expect_knotted(
    phrase_of(keystrokes),
    "new",
    conditions,
    time.clamp(bridges.cut_time, Phase.clearing.start),
  )
}

// Where the cords of a bridge's letters and netting meet a row's lower line so far, from left to
// right.
fn lower_ties(pieces: [Piece], age: Str, lower: Line) -> List<F64> {
  panels = lower.carrying(pieces, "{age}-letter") + lower.carrying(pieces, "netting")
  ties = panels.flat_map(panel => {
    laid = Frozen.of(panel.art.value.filter(layer => layer.is_laid(panel.progress)))
    parts(laid, :cord).flat_map(cord => cord.corners).map(corner => placed(corner, panel.pose))
  })

  ties.filter(tie => lower.has(tie)).map(it => it.x).sorted()
}

// A space has no cords. The longest gap across one is 1,146, between the feet of "P 4".
fn expect_tied_across(words: Phrase, longest_gap: F64 = 1_150.0) {
  pieces = frame(Lettering(words, words), calm, Phase.cutting.start)
  for age in ["old", "new"] {
    for (lower, _) in lines_by_row(pieces, age) {
      stops = [2_200.0] + lower_ties(pieces, age, lower) + [9_800.0]
      for i in 1..stops.size { expect stops[i] - stops[i - 1] <= longest_gap }
    }
  }
}

test "both bridges are tied from bank to bank when the cutting starts" (keystrokes: Keystrokes) {
  expect_tied_across(phrase_of(keystrokes))
}

test "a mark moves a letter's ties, but leaves no hole in the bridge" {
  for (_, marked) in marked_letters() {
    // Only the last tile of these two letters' feet is clear of a cedilla.
    longest_gap = if marked is "G\u{327}" | "Q\u{327}" { 1_240.0 } else { 1_150.0 }
    expect_tied_across(known("P {marked} 4"), longest_gap: longest_gap)
  }
}

test "the netting has no holes behind the weavers, and doesn't run ahead of them" {
  (text, row) = each(("!", 0), ("!|!", 0), ("!|!", 1))
  lettering = Lettering(known("!"), known(text))
  for time in Phase.weaving.start..=Phase.weaving.end by 250 {
    pieces = frame(lettering, calm, time)
    (left, right) = (Body.left_weaver.pose(pieces).at.x, Body.right_weaver.pose(pieces).at.x)
    ties = lower_ties(pieces, "new", lines_by_row(pieces, "new")[row].0)
    expect not ties.any(x => left + 450.0 < x < right - 450.0)
    for x in List.filled_by(153, i => 2_200.0 + 50.0 * F64(i)) {
      expect left < x < right or ties.any(tie => tie.is_near(x, 150.0))
    }
  }
}
