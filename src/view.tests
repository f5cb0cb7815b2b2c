import ./samples { at, link_with }

// The second of these frames leaves from 1 to 2, and its last bit arrives at 102.
fn two_frames_from(side: Side, outages: Str) -> State {
  var state = State.new()
  state.load(link_with(outages))
  for _ in 0..2 { _ = state.send(side, 0, words.payload("x")) }
  state
}

test "a sender sees the same stages, whether or not the other side's antenna loses its frame" {
  side = each(Side.all)
  var state = two_frames_from(side, each("", "OUTAGE {side.other().name} 101.5 103"))
  for (time, stage) in [
    ("0.999999", Stage.queued),
    ("1", Stage.in_flight),
    ("101.999999", Stage.in_flight),
    ("102", Stage.unknown),
    ("1000000000", Stage.unknown),
  ] {
    state.advance(at(time))
    expect own_frames(state, side, 1).map(entry => entry.stage) == [stage]
  }
}

test "a sender sees at once that its own antenna loses a frame, whatever the other's does" {
  side = each(Side.all)
  far_outage = each("", "OUTAGE {side.other().name} 101.5 103")
  var state = two_frames_from(side, "OUTAGE {side.name} 1.5 3\n{far_outage}")
  for time in ["0", "1", "102"] {
    state.advance(at(time))
    expect own_frames(state, side, 1).map(entry => entry.stage) == [Stage.lost_leaving]
  }
}
