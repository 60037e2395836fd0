// The gorge's measurements, and the curve in which a bridge hangs across it. Lengths are in the
// poster's own units, with y pointing down.
part gorge_lemmas

pub const poster_size = 12_000

// Each bank is this wide, and the span lies between them.
pub const bank_width = 2_200
pub const span = 7_600

// Each bank has two levels, so that both phrases can be read while both bridges hang. The new
// bridge is tied at the terraces, and the old one at the landings below them.
pub table Level | y: Int {
  terrace       | 4_400
  landing       | 6_600
}

// A distance from the left bank's edge, toward the right bank's.
pub type Along = Int where 0 <= it <= span

// A deeper curve would be too steep at its ends for the letters there to be read.
pub const max_pull = 1_520
pub type Pull = Int where 0 <= it <= max_pull

// A cubic Bézier curve between two level anchors. Its control points are a third of the way in from
// each bank, pulled down by these amounts. Equal pulls give the parabola of an evenly loaded cable.
pub data Curve { left: Pull, right: Pull }

// However slack, wind and weight add up, the cables stretch no further than `max_pull`.
pub fn Curve.new(left: Int, right: Int) -> Curve {
  Curve { left: left.clamp(0, max_pull), right: right.clamp(0, max_pull) }
}

// How far below its anchors the curve hangs at `x`.
pub fn Curve.sag(self, x: Along) -> Int {
  claim 0 <= result <= max_pull
  claim if x == 0 or x == span { result == 0 }

  rest = span - x
  3 * x * rest * (@left * rest + @right * x) / (span * span * span)
}

pub proof fn more_pull_hangs_lower(upper: Curve, lower: Curve, x: Along) {
  require upper.left <= lower.left and upper.right <= lower.right
  claim upper.sag(x) <= lower.sag(x)

  rest = span - x
  mul_monotonic(
    upper.left * rest + upper.right * x,
    lower.left * rest + lower.right * x,
    3 * x * rest,
  )
}

pub proof fn a_little_more_pull_hangs_little_lower(upper: Curve, lower: Curve, x: Along) {
  require upper.left <= lower.left + 60 and upper.right <= lower.right + 60
  claim upper.sag(x) <= lower.sag(x) + 60

  rest = span - x
  mul_monotonic(
    upper.left * rest + upper.right * x,
    lower.left * rest + lower.right * x + 60 * span,
    3 * x * rest,
  )
}

// How far the curve drops for each thousand units to the right.
pub fn Curve.slope(self, x: Along) -> Int {
  // A letter is sheared by this slope, and 600 is about 31 degrees.
  claim -600 <= result <= 600

  rest = span - x
  drop = @left * (rest * (rest - 2 * x)) + @right * (x * (2 * rest - x))
  3_000 * drop / (span * span * span)
}

// Between any two points, a curve rises or drops by at most 3 in 5, which is just under 31 degrees.
// The 1 is for rounding the sag to whole units.
pub proof fn no_curve_is_too_steep(curve: Curve, from: Along, to: Along) {
  require from <= to
  claim 5 * ((curve.sag(to) - curve.sag(from)).abs() - 1) <= 3 * (to - from)

  chord_is_bounded(curve, from, to)
}

// A letter is at most 450 wide, and its foot is a straight line at the slope under its middle. That
// line keeps within 10 of the curve.
pub proof fn the_slope_follows_the_sag(curve: Curve, middle: Along, x: Along) {
  require (x - middle).abs() <= 225

  spec drop = curve.sag(x) - curve.sag(middle)
  claim (1_000 * drop - curve.slope(middle) * (x - middle)).abs() <= 10_000

  sag_is_rounded(curve, middle)
  slope_is_rounded(curve, middle, x - middle)
  tangent_is_close(curve, middle, x)
}
