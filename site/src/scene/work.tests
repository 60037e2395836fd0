// The bridge is made by the people who are drawn making it.
import ../drawing/piece { Piece }
import ../frame_rules { expect_no_limb_stretched }
import ../measuring { Body, depth_below, placed, polygons, sprites, strokes }
import ../rules/bands { Rows }
import ../rules/bridges { Conditions }
import ../rules/phrase { known }
import ../samples { both_lettered }
import ./poster { Lettering, frame }

fn hands_over_the_gorge(pieces: [Piece]) -> List<Point> {
  strokes(pieces, "hand").map(hand => hand[1]).filter(hand => 2_400.0 < hand.x < 9_600.0)
}

test "the courier holds the cord all the way across" {
  sample = both_lettered(each(:one, :two))
  conditions = Conditions { wind: each(0, 100), slack: each(0, 100) }
  for time in 2_200..=11_500 by 100 {
    pieces = frame(sample, conditions, time)
    cord = strokes(pieces, "cord")[0]
    expect cord[0].x == 2_200.0 and hands_over_the_gorge(pieces).has(cord[3])
  }
}

test "whatever the weavers have passed is tied, and nothing beyond their reach is" {
  // Longer rows have more letters to watch.
  (old_text, new_text) = each(("Old", "New words"), ("Old|words", "New words|in two rows"))
  sample = Lettering(known(old_text), known(new_text))
  for time in Phase.weaving.start..Phase.weaving.end by 250 {
    pieces = frame(sample, Conditions { wind: 50, slack: 50 }, time)
    (left, right) = (Body.left_weaver.pose(pieces).at.x, Body.right_weaver.pose(pieces).at.x)
    for letter in sprites(pieces, "new-letter") {
      for layer in letter.art.value {
        x = placed(polygons(layer.patches)[0].corners[0], letter.pose).x
        ahead = min(x - left, right - x)
        expect if layer.is_laid(letter.progress) { ahead < 450.0 } else { ahead > 200.0 }
      }
    }
  }
}

test "each weaver keeps taking the cord from the handrail down to the footway" {
  sample = both_lettered(each(:one, :two))
  (weaver, start, amount) = (each(0, 1), each(22_500, 24_000, 27_000, 30_000), each(0, 100))
  depths = List.filled_by(30, i => {
    pieces = frame(sample, Conditions { wind: amount, slack: amount }, start + 50 * i)
    hand = strokes(pieces, "side-cord")[weaver][3]
    ["new-rail", "new-footway"].map(line => depth_below(strokes(pieces, line)[0], hand))
  })

  expect depths.any(depth => -29.0 < depth[0] < 0.0) and depths.any(depth => depth[1].abs() < 52.0)
}

test "on any slope, the courier keeps a hand on the old rail, and each weaver both on the new lines" {
  (rows, line, count) = each(
    (Rows.one, "old-rail", 1),
    (Rows.two, "old-rail", 1),
    (Rows.one, "new-rail", 4),
    (Rows.two, "new-rail", 2),
    (Rows.two, "new-middle", 2),
  )
  (start, end) = if line == "old-rail" { (1_800, 10_800) } else { (33_500, 36_200) }
  sample = both_lettered(rows)
  conditions = Conditions { wind: each(0, 100), slack: each(0, 100) }
  for time in start..end by 100 {
    pieces = frame(sample, conditions, time)
    (cable, hands) = (strokes(pieces, line)[0], hands_over_the_gorge(pieces))
    expect hands.count(hand => depth_below(cable, hand).abs() < 5.0) == count
  }
}

test "the cord passes from the courier's hand straight into the weaver's" {
  sample = both_lettered(each(:one, :two))
  for time in 12_950..=13_250 by 50 {
    pieces = frame(sample, Conditions { wind: 50, slack: 50 }, time)
    end = strokes(pieces, "cord")[0][3]
    expect strokes(pieces, "hand").count(hand => (hand[1] - end).length() < 1.0) == 2
  }
}

test "all four of each team hold a rope that runs to the new cables, as they haul" {
  sample = both_lettered(each(:one, :two))
  for time in Phase.hauling.start..Phase.hauling.end - 500 by 100 {
    pieces = frame(sample, Conditions { wind: 50, slack: 50 }, time)
    (rail, ropes) = (strokes(pieces, "new-rail")[0], strokes(pieces, "tail"))
    expect ropes.map(rope => rope[0]) == [rail[0], rail[3]]
    for rope in ropes {
      expect strokes(pieces, "hand").count(hand => rope.has(hand[1])) == 4
    }
  }
}

test "a blade reaches each end of all the old bridge's lines" {
  (rows, cable) = each(
    (Rows.one, "old-rail"),
    (Rows.one, "old-footway"),
    (Rows.two, "old-rail"),
    (Rows.two, "old-middle"),
    (Rows.two, "old-footway"),
  )
  (sample, end) = (both_lettered(rows), each(0, 3))
  distances = List.filled_by(40, i => {
    pieces = frame(sample, Conditions { wind: 50, slack: 50 }, Phase.cutting.start + 50 * i)
    anchor = strokes(pieces, cable)[0][end]
    strokes(pieces, "blade").map(blade => (blade[0].toward(blade[1], 0.5) - anchor).length())
  })

  expect distances.any(both => both.any(distance => distance < 70.0))
}

test "both blades are on the old footway a millisecond before it parts" {
  lettering = Lettering(known("I must do it alone"), known("We hold each other"))
  pieces = frame(lettering, Conditions { wind: 35, slack: 60 }, 39_799)
  footway = strokes(pieces, "old-footway")[0]
  expect strokes(pieces, "blade").count(blade => depth_below(footway, blade[1]).abs() <= 52.0) == 2
}

test "the cutters kneel until the old bridge has dropped, and then stand with their blades away" {
  sample = both_lettered(each(:one, :two))
  for time in 39_300..=story.length by 100 {
    pieces = frame(sample, Conditions { wind: 35, slack: 60 }, time)
    hips = [Body.left_cutter, Body.courier].map(cutter => 6_600.0 - cutter.pose(pieces).at.y)
    blades = pieces.filter(it => it.name == "blade").map(it => it.opacity)
    if time <= 40_300 { expect hips == [150.0, 150.0] and blades == [1.0, 1.0] }
    if time >= 41_300 { expect hips == [820.0, 820.0] and blades == [0.0, 0.0] }
  }
}

test "no limb is stretched, whichever bridge has two rows" {
  sample = Lettering(known(each("a", "a|b")), known(each("a", "a|b")))
  conditions = Conditions { wind: each(0, 100), slack: 100 }
  for time in 0..=story.round_length by 50 {
    expect_no_limb_stretched(frame(sample, conditions, time))
  }
}
