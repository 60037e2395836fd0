// A repeating poster eases back to its start.
import ../drawing/piece { Piece }
import ../frame_rules { expect_alike, expect_letters_hanging }
import ../measuring { Body, made_solid, strokes }
import ../rules/bands { Rows }
import ../rules/bridges { Conditions }
import ../rules/story { round_length }
import ../samples { both_lettered, gale }
import ./poster { frame }

// The one opacity that all the pieces with these names have.
fn shared_opacity(pieces: [Piece], names: [Str]) -> F64 {
  opacities = pieces.filter(it => names.has(it.name)).map(it => it.opacity)
  expect opacities.min() == opacities.max()
  opacities[0]
}

test "the gray bridge fades in as one, and then the golden one out, each over a second or more" {
  sample = both_lettered(each(:one, :two))
  var gray = List<F64>(), golden = List<F64>()
  for time in story.length..=round_length by 10 {
    pieces = frame(sample, gale, time)
    gray.push(shared_opacity(pieces, [
      "old-rail", "old-middle", "old-footway", "old-letter", "strand", "loose-tile",
    ]))
    golden.push(shared_opacity(pieces, ["new-rail", "new-middle", "new-footway", "new-letter"]))
  }

  expect (gray[0], golden[0], gray[400], golden[400]) == (0.0, 1.0, 1.0, 0.0)
  for i in 1..=400 {
    expect 0.0 <= gray[i] - gray[i - 1] <= 0.01 and 0.0 <= golden[i - 1] - golden[i] <= 0.01
    expect gray[i] == 1.0 or golden[i] == 1.0
  }
}

test "while either bridge fades, it hangs from the banks with its letters, clear of the other" {
  sample = both_lettered(each(:one, :two))
  conditions = Conditions { wind: each(0, 100), slack: each(0, 100) }
  for time in 50_100..=52_700 by 100 {
    solid = frame(sample, conditions, time).map(it => made_solid(it))
    (golden, gray) = (strokes(solid, "new-footway")[0], strokes(solid, "old-footway")[0])
    expect (golden[0].y, golden[3].y, gray[0].y, gray[3].y) == (4_400.0, 4_400.0, 6_600.0, 6_600.0)
    expect_letters_hanging(solid, 3)
    for i, point in strokes(solid, "old-rail")[0] { expect point.y - golden[i].y >= 400.0 }
  }
}

// A bridge's sag is a whole number, so the wind's last digit can move it by 1.
test "a round ends just as it starts" (rows: Rows, conditions: Conditions) {
  sample = both_lettered(rows)
  expect_alike(frame(sample, conditions, round_length), frame(sample, conditions, 0), 2.0, 0.000_1)
}

// The quickest are the chaff in a gale, which flies 9 units in 5 ms, and a weaver's hand.
test "nothing jumps, appears or vanishes, from the story's end into the next round" {
  sample = both_lettered(each(:one, :two))
  conditions = Conditions { wind: each(0, 100), slack: each(0, 100) }
  var before = frame(sample, conditions, 49_900)
  for time in 49_905..round_length + 100 by 5 {
    after = frame(sample, conditions, time % round_length)
    expect_alike(before, after, 12.0, 0.01)
    before = after
  }
}

test "the courier fades from the far bank, and fades in at the start with the cord in hand" {
  sample = both_lettered(each(:one, :two))
  for (time, x, opacity) in [
    (50_000, 10_130.0, 1.0),
    (50_700, 10_130.0, 0.5),
    (52_000, 10_130.0, 0.0),
    (53_400, 2_200.0, 0.5),
    (54_000, 2_200.0, 1.0),
  ] {
    pieces = frame(sample, gale, time)
    body = pieces.filter(it => it.name == "person")[Body.courier.index]
    expect body.opacity == opacity and body.shape is :sprite(sprite) and sprite.pose.at.x == x
    expect shared_opacity(pieces, ["cord"]) == if x == 2_200.0 { opacity } else { 0.0 }
  }

  for time in 52_900..=round_length by 100 {
    solid = frame(sample, gale, time).map(it => made_solid(it))
    (cord, ropes) = (strokes(solid, "cord")[0], strokes(solid, "tail"))
    expect ropes.map(rope => rope[0]) == [cord[0]]
    expect strokes(solid, "hand").any(hand => hand[1] == cord[3])
  }
}
