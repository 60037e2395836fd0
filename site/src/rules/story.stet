// The story is a fixed run of phases. Everything on the poster is a function of the time, so it can
// be paused, scrubbed and saved, and a claim about every Time covers all that it can ever show.

// The story's length, in milliseconds.
pub const length = 50_000

// A repeating poster follows the story with a return to its start, and the two make a round.
pub const round_length = 54_000

pub type Time = Int where 0 <= it <= round_length

pub fn is_returning(time: Time) -> Bool { time > length }

// A Share is a part of a whole, in ten thousandths.
pub const whole = 10_000
pub type Share = Int where 0 <= it <= whole

pub table Phase | start: Time | end: Time {
  fraying       | 0           | 1_500
  crossing      | 1_500       | 12_500
  handing_up    | 12_500      | 14_000
  drawing       | 14_000      | 17_000
  hauling       | 17_000      | 22_000
  weaving       | 22_000      | 33_000
  meeting       | 33_000      | 33_500
  leaving       | 33_500      | 37_500
  cutting       | 37_500      | 39_800
  falling       | 39_800      | 44_000
  holding       | 44_000      | 50_000
  restoring     | 50_000      | 51_400
  clearing      | 51_400      | 52_800
  readying      | 52_800      | 54_000
}

// The story keeps its own last moment, so the return starts just after that.
pub fn phase_at(time: Time) -> Phase {
  claim result.start <= time <= result.end
  claim (time == result.end) == (time == length or time == round_length)

  if time == length { return :holding }
  Phase.all.first_where(phase => time < phase.end) else :readying
}

// How much of this phase has passed. A time from rewind.stet can be negative.
pub fn Phase.progress(self, time: Int) -> Share {
  claim if time <= @start { result == 0 }
  claim (result == whole) == (time >= @end)

  if time <= @start { return 0 }
  if time >= @end { return whole }
  (time - @start) * whole / (@end - @start)
}

// A share as a number from 0 to 1, for drawing.
pub fn fraction_of(share: Share) -> F64 { F64(share) / F64(whole) }

pub fn Phase.fraction(self, time: Int) -> F64 { fraction_of(@progress(time)) }

// A fade keeps this many milliseconds from each end of its phase. Whatever changes place between
// phases then does so unseen, even in a saved file, which slides it from one sample to the next.
const fade_margin = 50

// How far a fade in this phase has got.
pub fn Phase.fade(self, time: Time) -> Share {
  (start, end) = (@start + fade_margin, @end - fade_margin)
  if time <= start { return 0 }
  if time >= end { return whole }
  (time - start) * whole / (end - start)
}

// The part of `amount` that a share stands for.
pub fn part(amount: Int, share: Share) -> Int {
  require 0 <= amount <= 1_000_000
  claim 0 <= result <= amount
  claim if share == 0 { result == 0 }
  claim if share == whole { result == amount }

  amount * share / whole
}

// After the story's end, either its last phase repeats, or the return leads back to its start.
pub table Ending | resumes_at: Time    | ends_at: Time {
  hold           | Phase.holding.start | length
  repeat         | 0                   | round_length
}

pub fn advance(time: Time, milliseconds: u16, ending: Ending) -> Time {
  claim if time + milliseconds <= ending.ends_at { result == time + milliseconds }
  claim if time + milliseconds > ending.ends_at { result >= ending.resumes_at }

  // No time is skipped or played twice, and only a poster that repeats gets to the return.
  claim ending == :repeat or not is_returning(result)
  claim (time + milliseconds - result) % (if ending == :repeat { 54_000 } else { 6_000 }) == 0

  later = time + milliseconds
  if later <= ending.ends_at { return later }
  ending.resumes_at + (later - ending.ends_at) % (ending.ends_at - ending.resumes_at)
}
