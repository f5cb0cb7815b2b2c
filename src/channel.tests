import ./samples { at, link_with }

fn bytes(count: FrameSize) -> Payload { List.filled(count, u8('x')) }

test "a frame waits for the transmitter, even behind one that is lost" {
  timeline = link_with("OUTAGE ground 0 1")
  var channel = Channel()
  for (now, size) in [("0", 10), ("0", 5), ("12", 1), ("40", 1)] {
    _ = channel.send(timeline, :ground, at(now), bytes(size))
  }

  passages = channel.frames.all().values().map(frame => frame.passage)
  expect passages.map(passage => passage.leaving.first) == [at("0"), at("10"), at("15"), at("40")]
  expect passages.map(passage => passage.fate)
    == [:lost_leaving, :delivered, :delivered, :delivered]
}

test "a side can use all of its quota, and no more" {
  (timeline, limit) = (link_with(""), Quota { frames: 2, bytes: 10 })
  var few = Channel(), large = Channel()
  for number in 1..=2 {
    expect few.send(timeline, :ground, 0, bytes(1), limit) == number
  }

  expect few.send(timeline, :ground, 0, bytes(1), limit) fails :full

  expect large.send(timeline, :ground, 0, bytes(7), limit) == 1
  expect large.send(timeline, :ground, 0, bytes(4), limit) fails :full
  expect large.send(timeline, :ground, 0, bytes(3), limit) == 2
}

test "frames that arrive in the same microsecond are each received once, across pages" {
  // Travel time falls as fast as it can, so all that leaves in the first 50 seconds arrives at 100.
  timeline = link_with("TRAVEL 50 50")
  var channel = Channel()
  for _ in 0..3 { _ = channel.send(timeline, :ground, 0, bytes(1)) }

  expect channel.received_by(at("99.999999"), none, 9).is_empty()
  expect channel.received_by(at("100"), none, 2).map(row => row.0) == [1, 2]
  expect channel.received_by(at("100"), 2, 2).map(row => row.0) == [3]
}
