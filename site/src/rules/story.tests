test "each phase starts where the last one ends" {
  var time = 0
  for phase in Phase.all {
    expect phase.start == time and phase_at(time + 1) == phase
    expect phase_at(time) == if time == length { :holding } else { phase }
    time = phase.end
  }

  expect time == round_length and Phase.holding.end == length
}

expect Phase.weaving.progress(27_500) == 5_000
expect part(300, 2_500) == 75
expect advance(49_990, 30, :hold) == 44_020
expect advance(49_990, 30, :repeat) == 50_020
expect advance(53_990, 30, :repeat) == 20
