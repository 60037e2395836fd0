// The algebra behind the claims about a curve's steepness.
part of gorge

const span_cubed = span * span * span

// The sag before it's divided by `span_cubed`, and so before it's rounded.
spec fn exact_sag(curve: Curve, x: Int) -> Int {
  3 * x * (span - x) * (curve.left * (span - x) + curve.right * x)
}

// The derivative of `exact_sag`, at `x` from the left bank and `rest` from the right.
spec fn exact_slope(curve: Curve, x: Int, rest: Int) -> Int {
  3 * (curve.left * (rest * (rest - 2 * x)) + curve.right * (x * (2 * rest - x)))
}

proof fn sag_is_rounded(curve: Curve, x: Along) {
  claim 0 <= exact_sag(curve, x) - curve.sag(x) * span_cubed < span_cubed
}

proof fn slope_is_rounded(curve: Curve, x: Along, run: Int) {
  require run.abs() <= 225

  spec error = 1_000 * exact_slope(curve, x, span - x) - curve.slope(x) * span_cubed
  claim (error * run).abs() <= 225 * span_cubed

  product_is_bounded(error, span_cubed, run.abs())
}

proof fn product_is_bounded(value: Int, bound: Int, factor: Int) {
  require -bound <= value <= bound and factor >= 0
  claim -bound * factor <= value * factor <= bound * factor
}

// The slope is a weighted mean of the slopes between the four Bézier points.
proof fn slope_is_bounded(curve: Curve, x: Int, rest: Int) {
  require x >= 0 and rest >= 0
  claim exact_slope(curve, x, rest).abs() <= 3 * max_pull * (x + rest) * (x + rest)
}

proof fn chord_is_bounded(curve: Curve, from: Along, to: Along) {
  require from <= to

  spec drop = exact_sag(curve, to) - exact_sag(curve, from)
  claim drop.abs() <= 3 * max_pull * span * span * (to - from)

  spec slopes = exact_slope(curve, from, span - from)
    + exact_slope(curve, from + to, 2 * span - from - to)
    + exact_slope(curve, to, span - to)

  // By Simpson's rule, a chord's slope is a weighted mean of those at its ends and its middle.
  prove 6 * drop == slopes * (to - from)
  slope_is_bounded(curve, from, span - from)
  slope_is_bounded(curve, from + to, 2 * span - from - to)
  slope_is_bounded(curve, to, span - to)
  product_is_bounded(slopes, 18 * max_pull * span * span, to - from)
}

proof fn tangent_is_close(curve: Curve, middle: Along, x: Along) {
  require (x - middle).abs() <= 225

  spec run = x - middle
  spec gap =
    exact_sag(curve, x) - exact_sag(curve, middle) - exact_slope(curve, middle, span - middle) * run
  claim gap.abs() <= 8 * span_cubed

  spec weight = 2 * middle + x
  spec bend =
    (curve.right - 2 * curve.left) * (3 * span - weight) + (curve.left - 2 * curve.right) * weight

  // A cubic leaves its tangent by the square of the distance, times how much it bends.
  prove gap == bend * (run * run)
  product_is_bounded(curve.right - 2 * curve.left, 2 * max_pull, 3 * span - weight)
  product_is_bounded(bend, 6 * max_pull * span, run * run)
  product_is_bounded(run, 225, run.abs())
}
