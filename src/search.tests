import ./samples { at, link_with }

// The ground sends a frame every ten seconds from 0, and loses those that leave before 35.
fn attempts_at(text: Str, from: Str, until: Str) -> (Int?, Int?, Int) {
  timeline = link_with("OUTAGE ground 0 35")
  var channel = Channel()
  for i, payload in ["ping", "safe", "ping", "safe", "ping", "safe", "safe"] {
    _ = channel.send(timeline, :ground, at("{10 * i}"), copy payload.bytes)
  }

  found = attempts(channel, Filter { text: copy text.bytes, from: at(from), until: at(until) })
  (found.first?.number, found.first_delivered?.number, found.missed)
}

test "only a message's own attempts are missed, and only until one gets through" {
  expect attempts_at("af", "0", "99") == (2, 6, 2)
  expect attempts_at("ping", "0", "99") == (1, 5, 2)
  expect attempts_at("slew", "0", "99") == (none, none, 0)
}

test "an attempt counts at the first moment of its period, and not at the last" {
  expect attempts_at("safe", "30", "50") == (4, none, 1)
  expect attempts_at("safe", "30.000001", "50.000001") == (6, 6, 0)
}
