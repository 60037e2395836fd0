import ../drawing/geometry { Point }
import ../measuring { strokes }
import ../reading { height_at }
import ../rules/phrase { known }
import ../rules/story { Phase }

const sample = Lettering(known("Old"), known("New words"))

// What a frame shows, as the page would write it.
fn drawn(conditions: Conditions, time: Time) -> List<Text> {
  frame(sample, conditions, time).filter(item => item.opacity > 0.0).map(item => {
    shape = match item.shape {
      :sprite(sprite) => sprite.pose.transform()
      :stroke(stroke) => stroke.course.path(stroke.points)
    }

    "{item.name} {item.opacity.round_to(2)} {shape}"
  })
}

test "the last phase loops without a jump" {
  conditions = Conditions { wind: each(0, 35, 100), slack: 50 }
  expect drawn(conditions, Phase.holding.start) == drawn(conditions, Phase.holding.end)
}

test "every frame has the same pieces in the same order" (conditions: Conditions, time: Time) {
  expect frame(sample, conditions, time).map(item => item.name)
    == frame(sample, conditions, 0).map(item => item.name)
}

test "blades are out only for the cutting" {
  for phase in Phase.all {
    blades =
      drawn(Conditions { wind: 0, slack: 0 }, phase.start).count(line => line.starts_with("blade"))
    expect blades == if phase == :cutting { 2 } else { 0 }
  }
}

// The footways with this name whose ends are on both banks, at height `y`.
fn anchored(pieces: [Piece], name: Str, y: F64) -> List<List<Point>> {
  strokes(pieces, name)
    .filter(points => points[0] == Point(2_200.0, y) and points[3] == Point(9_800.0, y))
}

fn is_fully_shown(item: Piece) -> Bool {
  :sprite(sprite) = item.shape else return false
  item.opacity == 1.0 and sprite.art.value.all(layer => layer.is_laid(sprite.progress))
}

// An ankle is 40 above the ground, and up to 80 more in the middle of a step.
fn is_supported(ankle: Point, footways: [List<Point>]) -> Bool {
  grounds: List<F64> = if 2_200.0 < ankle.x < 9_800.0 {
    footways.map(points => height_at(points.flat_map(point => [point.x, point.y]), ankle.x))
  } else {
    [3_700.0, 5_050.0]
  }

  grounds.any(y => 38.0 <= y - ankle.y <= 120.0)
}

// The rules are proved of the model. This holds what's drawn from it to the same rules.
test "all through the story, a drawn bridge joins the banks and every foot has ground under it" {
  conditions = Conditions { wind: each(0, 100), slack: each(0, 100) }
  for time in 0..=story.length by 100 {
    pieces = frame(sample, conditions, time)
    old_footway = anchored(pieces, "old-footway", 5_050.0)
    new_footway = anchored(pieces, "new-footway", 3_700.0)
    if old_footway.is_empty() {
      expect new_footway.size == 1
      expect pieces.count(item => item.name == "new-letter" and is_fully_shown(item)) == 8
    }

    expect strokes(pieces, "leg").count(leg => is_supported(leg[2], old_footway + new_footway))
      == 20
  }
}
