import ../drawing/geometry { Point }
import ../drawing/piece { Pose, Shape, Sprite, Stroke }
import ../frame_rules {
  expect_banks_joined, expect_cut_by_hand, expect_letters_hanging, expect_no_limb_stretched,
  expect_nobody_falling,
}
import ../rules/phrase { known }
import ../rules/story { Phase }

const sample = Lettering(known("Old"), known("New words"))

// What a frame shows, as the page would write it.
fn drawn(conditions: Conditions, time: Time) -> List<Text> {
  frame(sample, conditions, time).filter(item => item.opacity > 0.0).map(item => {
    shape = match item.shape {
      :sprite(sprite) => sprite.pose.transform()
      :stroke(stroke) => stroke.course.path(stroke.points)
    }

    "{item.name} {item.opacity.round_to(2)} {shape}"
  })
}

test "the last phase loops without a jump" {
  conditions = Conditions { wind: each(0, 35, 100), slack: 50 }
  expect drawn(conditions, Phase.holding.start) == drawn(conditions, Phase.holding.end)
}

// What the saved file takes from the first frame alone.
fn unmoved(item: Piece) -> Piece {
  origin = Point(0.0, 0.0)
  shape: Shape = match item.shape {
    :sprite(sprite) => :sprite(Sprite { art: sprite.art, pose: Pose { at: origin } })
    :stroke(stroke) => :stroke(Stroke { ..stroke, points: stroke.points.map(_ => origin) })
  }

  Piece { name: item.name, shape }
}

test "every frame has the same pieces in the same order" (conditions: Conditions, time: Time) {
  expect frame(sample, conditions, time).map(unmoved) == frame(sample, conditions, 0).map(unmoved)
}

test "blades are out only for the cutting, and as the fall starts" {
  for phase in Phase.all {
    blades =
      drawn(Conditions { wind: 0, slack: 0 }, phase.start).count(line => line.starts_with("blade"))
    expect blades == if phase is :cutting | :falling { 2 } else { 0 }
  }
}

test "all through the story, a drawn bridge joins the banks and nobody falls" {
  conditions = Conditions { wind: each(0, 100), slack: each(0, 100) }
  for time in 0..=story.length by 100 {
    pieces = frame(sample, conditions, time)
    expect_banks_joined(pieces, 8)
    expect_letters_hanging(pieces, 3)
    expect_nobody_falling(pieces)
    expect_no_limb_stretched(pieces)
  }
}

test "the rules hold in any frame" (conditions: Conditions, time: Time) {
  pieces = frame(sample, conditions, time)
  expect_banks_joined(pieces, 8)
  expect_letters_hanging(pieces, 3)
  expect_nobody_falling(pieces)
  expect_no_limb_stretched(pieces)
}

test "the old bridge comes loose only under the blades, at any wind and slack" {
  for amount in 0..=100 by 5 {
    for (wind, slack) in [(amount, 0), (amount, 100), (0, amount), (100, amount)] {
      expect_cut_by_hand(List.filled_by(4, i => {
        frame(sample, Conditions { wind, slack }, bridges.cut_time - 1 + i)
      }))
    }
  }
}
