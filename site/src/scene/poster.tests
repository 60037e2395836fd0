import ../drawing/geometry { Point }
import ../drawing/piece { Pose, Shape, Sprite, Stroke }
import ../frame_rules {
  expect_banks_joined, expect_cut_by_hand, expect_letters_hanging, expect_no_limb_stretched,
  expect_nobody_falling,
}
import ../measuring { lines_by_row, sprites, strokes }
import ../rules/phrase { known }
import ../rules/story { Phase }
import ../samples { both_lettered, calm, full_rows, gale, lettered }

const sample = both_lettered(:one)

// What a frame shows, as the page would write it.
fn drawn(conditions: Conditions, time: Time) -> List<Text> {
  frame(sample, conditions, time).filter(item => item.opacity > 0.0).map(item => {
    shape = match item.shape {
      :sprite(sprite) => sprite.pose.transform()
      :stroke(stroke) => stroke.course.path(stroke.points)
    }

    "{item.name} {item.opacity.round_to(2)} {shape}"
  })
}

test "the last phase loops without a jump" {
  conditions = Conditions { wind: each(0, 35, 100), slack: 50 }
  expect drawn(conditions, Phase.holding.start) == drawn(conditions, Phase.holding.end)
}

// What the saved file takes from the first frame alone.
fn unmoved(item: Piece) -> Piece {
  origin = Point(0.0, 0.0)
  shape: Shape = match item.shape {
    :sprite(sprite) => :sprite(Sprite { art: sprite.art, pose: Pose { at: origin } })
    :stroke(stroke) => :stroke(Stroke { ..stroke, points: stroke.points.map(_ => origin) })
  }

  Piece { name: item.name, shape }
}

test "every frame has the same pieces in the same order" (
  pairing: Pairing,
  conditions: Conditions,
  time: Time,
) {
  words = lettered(pairing)
  expect frame(words, conditions, time).map(unmoved) == frame(words, conditions, 0).map(unmoved)
}

test "blades are out only for the cutting, and as the fall starts" {
  for phase in Phase.all {
    blades = drawn(calm, phase.start).count(line => line.starts_with("blade"))
    expect blades == if phase is :cutting | :falling { 2 } else { 0 }
  }
}

test "all through the story, a drawn bridge joins the banks and nobody falls" {
  conditions = Conditions { wind: each(0, 100), slack: each(0, 100) }
  words = lettered(Pairing { terrace: each(:one, :two), landing: each(:one, :two) })
  for time in 0..=story.round_length by 100 {
    pieces = frame(words, conditions, time)
    expect_banks_joined(pieces, 8)
    expect_letters_hanging(pieces, 3)
    expect_nobody_falling(pieces, time > story.length)
    expect_no_limb_stretched(pieces)
  }
}

test "the rules hold in any frame" (pairing: Pairing, conditions: Conditions, time: Time) {
  pieces = frame(lettered(pairing), conditions, time)
  expect_banks_joined(pieces, 8)
  expect_letters_hanging(pieces, 3)
  expect_nobody_falling(pieces, time > story.length)
  expect_no_limb_stretched(pieces)
}

test "the old bridge comes loose only under the blades, at any wind and slack" {
  words = lettered(Pairing { terrace: :one, landing: each(:one, :two) })
  for amount in 0..=100 by 5 {
    for (wind, slack) in [(amount, 0), (amount, 100), (0, amount), (100, amount)] {
      expect_cut_by_hand(List.filled_by(4, i => {
        frame(words, Conditions { wind, slack }, bridges.cut_time - 1 + i)
      }))
    }
  }
}

test "in all four pairings, the new bridge is clear of the old from the first knot until the cut" {
  words = lettered(Pairing { terrace: each(:one, :two), landing: each(:one, :two) })
  conditions = Conditions { wind: each(0, 100), slack: each(0, 100) }
  for time in Phase.weaving.start..=bridges.cut_time by 200 {
    pieces = frame(words, conditions, time)
    (footway, rail) = (strokes(pieces, "new-footway")[0], strokes(pieces, "old-rail")[0])

    // A Bézier curve is a weighted mean of its points.
    for i, point in rail { expect point.y - footway[i].y >= 500.0 }
  }
}

test "two full rows are tied from both ends, all before the cut, and fall with their middle cord" {
  (old_text, new_text) = each((full_rows, "yes"), ("yes", full_rows), (full_rows, full_rows))
  words = Lettering(known(old_text), known(new_text))
  if new_text == full_rows {
    halfway = frame(words, gale, 27_500)
    expect lines_by_row(halfway, "new").size == 2
    for (lower, _) in lines_by_row(halfway, "new") {
      places = lower.carrying(halfway, "new-letter").map(letter => letter.pose.at.x)
      expect (places.count(x => x < 4_200.0), places.count(x => x > 7_800.0)) == (6, 6)
      expect places.size == 12
    }

    tied = sprites(frame(words, gale, Phase.cutting.start), "new-letter")
    expect tied.count(it => it.art.value.all(layer => layer.is_laid(it.progress))) == 48
  }

  // Two seconds after the cut, all of the old bridge is far down the gorge.
  falling = frame(words, gale, bridges.cut_time + 2_000)
  expect lines_by_row(falling, "old").size == known(old_text).rows.size
  expect lines_by_row(falling, "old").all(((_, upper)) => upper.points[0].y > 7_500.0)
  expect sprites(falling, "old-letter").all(letter => letter.pose.at.y > 7_500.0)
  expect not frame(words, gale, 50_000).any(it => it.name.starts_with("old-") and it.opacity > 0.0)
}
