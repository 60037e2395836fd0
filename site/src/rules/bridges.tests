const still = Conditions { wind: 0, slack: 50 }

fn middle(conditions: Conditions, time: Time) -> Int { new_curve(conditions, time).sag(span / 2) }

// How far the middle of the new bridge moves during the last phase.
fn sway(wind: Percent) -> Int {
  sags = List.filled_by(60, i => middle(Conditions { wind, slack: 50 }, 44_000 + 100 * i)).sorted()
  sags[59] - sags[0]
}

test "the weaving comes in from both ends, and reaches the middle last" {
  expect [0, 1_900, 1_901, 5_699, 5_700, 7_600].map(x => is_woven(x, 27_500))
    == [true, true, false, false, true, true]
  expect not is_woven(3_800, 32_999) and is_woven(3_800, 33_000)
}

test "hauling lifts the cables" {
  expect middle(still, Phase.hauling.start) == 937
  expect middle(still, Phase.hauling.end) == 300
}

test "the old bridge gives under the courier" {
  expect old_curve(still, 0) == Curve(750, 750)
  early = old_curve(still, 4_000)
  expect early.left > early.right > 750
}

test "after the cut the new bridge dips, shudders and holds" {
  expect middle(still, cut_time) == 300
  expect middle(still, cut_time + 600) > middle(still, story.length) + 150

  tilts = List.filled_by(40, i => {
    curve = new_curve(still, cut_time + 500 + 50 * i)
    curve.left > curve.right
  })

  expect List.filled_by(39, i => tilts[i] != tilts[i + 1]).count(it => it) >= 10

  for time in Phase.falling.end..=story.length by 500 {
    expect new_curve(still, time) == Curve(710, 710)
  }
}

test "more wind sways the bridge further" {
  expect sway(0) == 0
  expect 100 < sway(50) < sway(100)
}

test "the last phase ends as it began" (conditions: Conditions) {
  expect new_curve(conditions, Phase.holding.start) == new_curve(conditions, Phase.holding.end)
}

fn expect_close(before: Curve, after: Curve) {
  for x in [1_900, 3_800, 5_700] { expect (after.sag(x) - before.sag(x)).abs() <= 50 }
}

// The claims keep people on a footway, and would let the footway itself drop from under them.
test "neither bridge lurches, at any setting of either slider" {
  for amount in 0..=100 {
    for (wind, slack) in [(amount, 100), (100, amount)] {
      conditions = Conditions { wind, slack }
      for time in 20..=story.round_length by 20 {
        expect_close(old_curve(conditions, time - 20), old_curve(conditions, time))
        expect_close(new_curve(conditions, time - 20), new_curve(conditions, time))
      }
    }
  }
}
