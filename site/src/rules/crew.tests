import ../samples { gale }

test "the courier crosses from the left landing to the right one" {
  expect courier.place(gale, 0) == Place { x: 0, y: 6_600 }
  expect courier.place(gale, 7_000).x == 3_965
  expect courier.place(gale, Phase.crossing.end) == Place { x: 7_930, y: 6_600 }
}

test "everyone ends up on a bank" {
  for person in everyone { expect not (0 <= person.place(gale, story.length).x <= span) }
}

test "nobody jumps or drops between one frame and the next" {
  conditions = Conditions { wind: each(0, 100), slack: each(0, 100) }
  for person in everyone {
    for time in 20..=story.round_length by 20 {
      if person.presence(time - 20) == 0 and person.presence(time) == 0 { continue }
      (before, after) = (person.place(conditions, time - 20), person.place(conditions, time))
      expect (after.x - before.x).abs() <= 20 and (after.y - before.y).abs() <= 40
    }
  }
}
