import ./samples { at, link_with }

// The second of these frames leaves from 1 to 2, and its last bit arrives at 102.
fn two_frames_from(side: Side, outages: Str) -> State {
  var state = State.new()
  state.load(link_with(outages))
  for _ in 0..2 { _ = state.send(side, 0, words.payload("x")) }
  state
}

test "a sender sees the same stages, whether or not the other side's antenna loses its frame" {
  side = each(Side.all)
  var state = two_frames_from(side, each("", "OUTAGE {side.other().name} 101.5 103"))
  for (time, stage) in [
    ("0.999999", Stage.queued),
    ("1", Stage.in_flight),
    ("101.999999", Stage.in_flight),
    ("102", Stage.unknown),
    ("1000000000", Stage.unknown),
  ] {
    state.advance(at(time))
    expect own_frames(state, side, 1).items.map(entry => entry.stage) == [stage]
  }
}

test "a sender sees a frame as lost from when its own outage touches it, whatever the other's does" {
  side = each(Side.all)
  far_outage = each("", "OUTAGE {side.other().name} 101.5 103")
  (outages, before, stage, touched) = each(
    ("1.5 3", "1.499999", Stage.in_flight, "1.5"),
    ("1.7 3,1.2 1.3", "1.199999", Stage.in_flight, "1.2"),
    ("0.5 1.000001", "0.999999", Stage.queued, "1"),
    ("0 1,2 3", "1.999999", Stage.in_flight, "2"),
  )
  own_outages = outages.split(',').map(times => "OUTAGE {side.name} {times}").join("\n")
  var state = two_frames_from(side, "{own_outages}\n{far_outage}")
  state.advance(at(before))
  expect own_frames(state, side, 1).items.map(entry => entry.stage) == [stage]
  for time in [touched, "2", "102"] {
    state.advance(at(time))
    expect own_frames(state, side, 1).items.map(entry => entry.stage) == [Stage.lost_leaving]
  }
}
