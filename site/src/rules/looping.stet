// A poster that holds plays its last phase over and over, and one that repeats plays whole rounds.
// Whatever moves by itself takes its motion from here, so that it doesn't jump in either.
import math { pi }
import ./story { Phase, Time }

// Six seconds. A round is nine of these.
const loop_length = Phase.holding.end - Phase.holding.start

// Rises and falls between -1 and 1, this many times in a loop. `offset` is in radians.
pub fn wave(time: Time, repeats: Int, offset: F64) -> F64 {
  (2.0 * pi * F64(repeats) * F64(time) / F64(loop_length) + offset).sin()
}

// Runs from 0 to 1 this many times in a loop, and is at `offset` as the loop starts.
pub fn cycle(time: Time, repeats: Int, offset: F64) -> F64 {
  (F64(time * repeats) / F64(loop_length) + offset).floor_mod(1.0)
}

expect loop_length == 6_000 and story.round_length == 9 * loop_length
