fn thinned(samples: [(i8, i8)], pinned: Int = 0) -> List<Keyframe> {
  var track = Track(2.0, Keyframe { time: 0, values: [0.0, 0.0] })
  for i, (x, y) in samples {
    track.add(Keyframe { time: i + 1, values: [F64(x), F64(y)] })
    if i + 1 == pinned { track.pin() }
  }

  track.keyframes
}

test "only the ends, the corners and pinned samples are kept" {
  samples: List<(i8, i8)> = [(10, 0), (21, 0), (30, 0), (40, 20), (50, 40)]
  expect thinned(samples).map(it => it.time) == [0, 3, 5]
  expect thinned(samples, pinned: 1).map(it => it.time) == [0, 1, 3, 5]
}

test "lines between the keyframes pass near every sample" (samples: List<(i8, i8)>) {
  keyframes = thinned(samples)
  for i, (x, y) in samples {
    next = keyframes.partition_point(it => it.time <= i)
    (from, to) = (keyframes[next - 1], keyframes[next])
    share = F64(i + 1 - from.time) / F64(to.time - from.time)
    for axis, sample in [x, y] {
      drawn = from.values[axis] * (1.0 - share) + to.values[axis] * share
      expect drawn.is_near(F64(sample), 2.000_001)
    }
  }
}

test "a jump takes no time, and thinning goes on after it" {
  var track = Track(2.0, Keyframe { time: 0, values: [1.0] })
  track.jump_to(Keyframe { time: 50, values: [-1.0] })
  track.add(Keyframe { time: 100, values: [-1.0] })
  expect track.keyframes.map(it => (it.time, it.values[0]))
    == [(0, 1.0), (25, 1.0), (25, -1.0), (100, -1.0)]
}
