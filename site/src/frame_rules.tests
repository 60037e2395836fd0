// The rules are proved of the model. These helpers hold what's drawn from it to the same rules, and
// look at nothing but a frame's pieces.
import ./drawing/geometry { Point }
import ./drawing/piece { Piece, Pose }
import ./measuring { depth_below, lines_by_row, made_solid, placed, sprites, strokes }

const left_edge = 2_200.0
const right_edge = 9_800.0

// How much further than rounding explains a piece may be out of place, in units and degrees.
pub data Leeway { length: F64 = 0.0, angle: F64 = 0.0 }

// Each level of the banks, with the bridge that's tied there and how many people work on it.
pub table Tier | age: Str | y: F64  | people: Int {
  terrace      | "new"    | 4_400.0 | 8
  landing      | "old"    | 6_600.0 | 6
}

// This tier's footway, if its ends are on both banks.
pub fn Tier.footway(self, pieces: [Piece]) -> List<Point>? {
  points = try strokes(pieces, "{@age}-footway").first()
  is_anchored = points[0] == Point(left_edge, @y) and points[3] == Point(right_edge, @y)
  if is_anchored { points } else { none }
}

// If the old bridge has left the banks, the new one joins them, tied from end to end.
pub fn expect_banks_joined(pieces: [Piece], new_letters: Int) {
  if Tier.landing.footway(pieces) is not none { return }
  expect Tier.terrace.footway(pieces) is not none
  letters = sprites(pieces, "new-letter")
  expect letters.size == new_letters
  for (lower, _) in lines_by_row(pieces, "new") {
    netting = lower.carrying(pieces, "netting")
    expect netting.any(it => it.pose.at.x < left_edge + 150.0)
    expect netting.any(it => it.pose.at.x > right_edge - 150.0)
    expect (letters + netting).all(it => it.art.value.all(layer => layer.is_laid(it.progress)))
  }
}

data Floor { tier: Tier, footway: List<Point>?, leeway: Leeway }

// Whether there's stone or a sound footway this far under a point.
fn Floor.lies_below(self, point: Point, least: F64, most: F64) -> Bool {
  if not (0.0 < point.x < 12_000.0) { return false }
  height = if left_edge < point.x < right_edge {
    -depth_below(@footway else return false, point)
  } else {
    @tier.y - point.y
  }

  least - @leeway.length <= height <= most + @leeway.length
}

// Someone who's fading is held to the same rules as the rest. A fading bridge carries nobody.
fn with_solid_people(frame: [Piece]) -> List<Piece> {
  frame.map(item => if item.name is "person" | "arm" | "leg" { made_solid(item) } else { item })
}

// Only in the return may the courier fade, or be out of sight.
pub fn expect_nobody_falling(frame: [Piece], is_returning: Bool, leeway: Leeway = Leeway {}) {
  if not is_returning {
    expect frame.all(it => it.opacity == 1.0 or it.name is not "person" | "arm" | "leg")
  }

  pieces = with_solid_people(frame)
  away = if pieces.any(it => it.name == "person" and it.opacity == 0.0) { 1 } else { 0 }
  bodies = sprites(pieces, "person").map(body => body.pose)
  (legs, arms) = (strokes(pieces, "leg"), strokes(pieces, "arm"))
  expect (bodies.size, legs.size, arms.size) == (14 - away, 20 - 2 * away, 28 - 2 * away)
  for body in bodies {
    expect body.turn.abs() <= 35.0 and body.shear == 0.0 and body.scale.y == 1.0
    expect 0.69 <= body.scale.x.abs() <= 1.0
    expect starting_at(placed(Point(0.0, -470.0), body), arms, leeway).size == 2
  }

  expect legs.all(leg => bodies.any(body => (leg[0] - body.at).length() <= 1.0 + leeway.length))
  for tier in Tier.all {
    floor = Floor { tier, footway: tier.footway(pieces), leeway }
    here = bodies.filter(body => floor.lies_below(body.at, 120.0, 850.0))
    expect here.size == tier.people - if tier == :landing { away } else { 0 }
    for body in here {
      floor.expect_carrying(body, starting_at(body.at, legs, leeway))
    }
  }
}

// Neither bone of an arm is ever longer than 365, nor either of a leg than 400.
pub fn expect_no_limb_stretched(pieces: [Piece], leeway: Leeway = Leeway {}) {
  for (name, bone) in [("arm", 365.0), ("leg", 400.0)] {
    for limb in strokes(with_solid_people(pieces), name) {
      for i in 0..2 {
        expect (limb[i + 1] - limb[i]).length() <= bone + 0.01 + leeway.length
      }
    }
  }
}

fn starting_at(joint: Point, limbs: [List<Point>], leeway: Leeway) -> List<List<Point>> {
  limbs.filter(limb => (limb[0] - joint).length() <= 1.0 + leeway.length)
}

fn Floor.expect_carrying(self, body: Pose, legs: [List<Point>]) {
  // Someone whose legs aren't drawn is sitting on a bank.
  if legs.is_empty() {
    expect Floor { ..self, footway: none }.lies_below(body.at, 139.0, 141.0)
    return
  }

  // An ankle is 40 above the ground, and up to 80 more in the middle of a step.
  expect legs.size == 2 and legs.all(leg => @lies_below(leg[2], 38.0, 120.0))
  expect legs.any(leg => @lies_below(leg[2], 38.0, 42.0))
}

// On a bridge that joins the banks, each row's letters stand upright and in order, and lean with
// the lines that they're between.
pub fn expect_letters_hanging(pieces: [Piece], old_letters: Int, leeway: Leeway = Leeway {}) {
  for tier in Tier.all {
    if tier.footway(pieces) is none { continue }
    (rows, name) = (lines_by_row(pieces, tier.age), "{tier.age}-letter")
    heights: List<F64> = if rows.size == 1 { [1_000.0] } else { [835.0, 865.0] }
    hanging = rows.sum(((lower, _)) => lower.carrying(pieces, name).size)
    expect hanging == sprites(pieces, name).size and (tier == :terrace or hanging == old_letters)
    for i, (lower, upper) in rows {
      expect (upper.points[0].x, upper.points[3].x) == (left_edge, right_edge)
      poses = lower.carrying(pieces, name).map(letter => letter.pose)
      expect_row_hanging(poses, lower.points, upper.points, heights[i], leeway: leeway)
    }
  }
}

pub fn expect_row_hanging(
  poses: [Pose],
  lower: [Point],
  upper: [Point],
  height: F64,
  leeway: Leeway = Leeway {},
) {
  var last_x = left_edge
  for pose in poses {
    expect last_x < pose.at.x < right_edge
    expect depth_below(lower, pose.at).abs() <= 2.0 + leeway.length
    expect depth_below(upper, pose.at).is_near(height, 2.0 + leeway.length)
    expect pose.turn == 0.0 and pose.scale == Point(1.0, 1.0) and pose.shear.abs() <= 31.0
    slope = depth_below(lower, pose.at) - depth_below(lower, pose.at + Point(1.0, 0.0))
    expect pose.shear.is_near(slope.atan().to_degrees(), 0.2 + leeway.angle)
    last_x = pose.at.x
  }
}

// Given frames that are a millisecond apart, this expects the old footway to leave the banks once.
// Just before that, each of its ends has a blade in it, in the hand of someone on that bank.
pub fn expect_cut_by_hand(frames: [List<Piece>], leeway: Leeway = Leeway {}) {
  hanging = frames.count(pieces => Tier.landing.footway(pieces) is not none)
  expect 0 < hanging < frames.size
  expect frames[hanging..].all(pieces => Tier.landing.footway(pieces) is none)

  last = frames[hanging - 1]
  (footway, blades) = (strokes(last, "old-footway")[0], strokes(last, "blade"))
  expect blades.size == 2
  for i, end in [footway[0], footway[3]] {
    (handle, tip) = (blades[i][0], blades[i][1])
    expect left_edge < tip.x < right_edge and (tip - end).length() <= 200.0
    expect depth_below(footway, tip).abs() <= 52.0
    expect strokes(last, "arm").any(arm => {
      (arm[2] - handle).length() <= leeway.length and not (left_edge < arm[0].x < right_edge)
    })
  }
}

// A stroke's points, or three that turn, lean and grow with a sprite.
fn landmarks(item: Piece) -> List<Point> {
  match item.shape {
    :stroke(stroke) => stroke.points
    :sprite(sprite) =>
      [Point(0.0, 0.0), Point(200.0, 0.0), Point(0.0, -500.0)].map(it => placed(it, sprite.pose))
  }
}

fn missing_layers(item: Piece) -> Int {
  :sprite(sprite) = item.shape else return 0
  sprite.art.value.count(layer => not layer.is_laid(sprite.progress))
}

// Nothing that can be seen in either frame is further than `distance` from itself in the other,
// gains or loses tiles, or differs in opacity by more than `fade`. An opacity up to `unseen` is
// too faint to count.
pub fn expect_alike(before: [Piece], after: [Piece], distance: F64, fade: F64, unseen: F64 = 0.0) {
  expect before.size == after.size
  for i, item in before {
    other = after[i]
    if max(item.opacity, other.opacity) <= unseen { continue }
    (from, to) = (landmarks(item), landmarks(other))
    moved = List.filled_by(from.size, j => (to[j] - from[j]).length())
    expect item.name == other.name and moved.all(it => it <= distance)
    expect item.opacity.is_near(other.opacity, fade)
      and missing_layers(item) == missing_layers(other)
  }
}
