expect 2 * bank_width + span == poster_size

test "equal pulls give a parabola" {
  curve = Curve(1_000, 1_000)
  expect [0, 1_900, 3_800, 5_700, 7_600].map(x => curve.sag(x)) == [0, 562, 750, 562, 0]
  expect [0, 3_800, 7_600].map(x => curve.slope(x)) == [394, 0, -394]
}

test "the curve hangs lower on the side that's pulled harder" {
  expect Curve(1_000, 0).sag(1_900) == 421
  expect Curve(1_000, 0).sag(5_700) == 140
}

test "the slope is the rate at which the sag changes" (curve: Curve, x: Along) {
  middle = x.clamp(250, span - 250)
  measured = 2 * (curve.sag(middle + 250) - curve.sag(middle - 250))
  expect (measured - curve.slope(middle)).abs() <= 3
}
