// The courier's walk over the old bridge.
import math { pi }
import ./gorge { Along, span }
import ./rewind { cord_time }
import ./story { Phase, Time, part }

// The courier starts at the left bank's edge, and stops this far beyond the right bank's.
pub const courier_margin = 330

pub fn courier_x(time: Time) -> Int {
  part(span + courier_margin, Phase.crossing.progress(cord_time(time)))
}

pub fn courier_arrival(x: Along) -> Time {
  Phase.crossing.start + x * (Phase.crossing.end - Phase.crossing.start) / (span + courier_margin)
}

type Load = Int where 0 <= it <= 1_000

// How far the courier's weight pulls down each half of the bridge.
pub fn load(time: Time) -> (Load, Load) {
  across = (F64(courier_x(time)) / F64(span)).clamp(0.0, 1.0)
  weight = 420.0 * (pi * across).sin()
  ((weight * (1.0 - across)).to_int_clamped(0, 1_000), (weight * across).to_int_clamped(0, 1_000))
}
