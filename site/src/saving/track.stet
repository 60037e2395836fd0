// Thins a stream of samples into keyframes. Straight lines between the keyframes pass within
// `tolerance` of every sample.

pub data Keyframe { time: Int, values: List<F64> }

pub type Track {
  tolerance: F64,
  // The last one is the latest sample, and is replaced if the next can stand in for it.
  pub readonly keyframes: List<Keyframe>,
  // For each value, the least and greatest slopes at which a line from the last keyframe but one
  // passes near all the samples since. It's empty if the last keyframe has to stay.
  slopes: List<(F64, F64)> = [],
}

pub fn Track.new(tolerance: F64, take first: Keyframe) -> Track {
  Track { tolerance, keyframes: [first] }
}

pub fn Track.add(edit self, take sample: Keyframe) {
  if @can_extend_to(sample) {
    _ = @keyframes.pop()
  } else {
    @slopes = List.filled(sample.values.size, (-F64.infinity(), F64.infinity()))
  }

  start = @keyframes[@keyframes.size - 1]
  leeway = @tolerance / F64(sample.time - start.time)
  for i in 0..@slopes.size {
    exact = slope(start, sample, i)
    @slopes[i] = (max(@slopes[i].0, exact - leeway), min(@slopes[i].1, exact + leeway))
  }

  @keyframes.push(sample)
}

// Changes to this sample's values in an instant, halfway from the last one.
pub fn Track.jump_to(edit self, take sample: Keyframe) {
  last = @keyframes[@keyframes.size - 1]
  time = (last.time + sample.time) / 2
  @keyframes.extend([Keyframe { ..last, time }, Keyframe { ..sample, time }])
  @pin()
  @add(sample)
}

// Makes sure that the latest sample stays a keyframe.
pub fn Track.pin(edit self) { @slopes.clear() }

fn Track.can_extend_to(self, sample: Keyframe) -> Bool {
  for i, (least, greatest) in @slopes {
    if not (least <= slope(@keyframes[@keyframes.size - 2], sample, i) <= greatest) { return false }
  }

  not @slopes.is_empty()
}

fn slope(from: Keyframe, to: Keyframe, index: Int) -> F64 {
  (to.values[index] - from.values[index]) / F64(to.time - from.time)
}
