// How the wind comes and goes.
import ./looping { wave }
import ./story { Time }

// The wind's strength at this moment, from -1 to 1.
pub fn gust(time: Time, offset: F64) -> F64 {
  0.72 * wave(time, 2, offset) + 0.28 * wave(time, 5, 2.0 * offset)
}

// The wind blows from the left, so each gust reaches the right half of a bridge later.
pub fn gusts(time: Time) -> (F64, F64) { (gust(time, 0.0), gust(time, -1.3)) }
