fn travel_through(samples: [(Time, Time)]) -> Travel {
  Travel { samples: samples.map(((at, travel)) => Sample { at, travel }) }
}

test "travel time drifts between samples, and is steady after the last" {
  travel = travel_through([(0, 600), (100, 700), (300, 650)])
  for (leaves, travels) in [(0, 600), (50, 650), (100, 700), (200, 675), (300, 650), (9_000, 650)] {
    expect travel.arrival(leaves) == leaves + travels
  }
}

test "a fraction of a microsecond is rounded up, whether travel time grows or shrinks" {
  expect travel_through([(0, 10), (3, 11)]).arrival(1) == 1 + 11
  expect travel_through([(0, 11), (3, 10)]).arrival(2) == 2 + 11
}

test "the largest times don't overflow" {
  travel = travel_through([(0, 0), (max_time, max_time)])
  expect travel.arrival(max_time - 1) == 2 * max_time - 2
  expect travel.arrival(max_time) == 2 * max_time
}
