import ./samples { at, link_with }

fn state_with(entries: Str) -> State {
  var state = State.new()
  state.load(link_with(entries))
  state
}

fn State.send_at(edit self, time: Str, sender: Side, payload: Str = "x") -> FrameId {
  @advance(at(time))
  FrameId { sender, number: @send(sender, at(time), words.payload(payload)) }
}

// The first line of a listing, followed by the id on each of the others.
fn ids_in(listing: Str) -> List<Text> {
  listing.lines().map(line => "{if line.starts_with("OK") { line } else { line.cut(' ').0 }}")
}

test "a sender knew what had arrived, and not what was lost or in flight" {
  var state = state_with("OUTAGE ground 110 120")
  for time in ["0", "10", "20"] { _ = state.send_at(time, :spacecraft) }
  just_before = state.send_at("120.999999", :ground)
  on_arrival = state.send_at("121", :ground)

  state.advance(at("999"))
  expect knowledge(state, just_before, none)
    == "OK 1\nspacecraft-1 sent=0 leaves=0 arrives=101 bytes=1 state=received"
  expect ids_in(knowledge(state, on_arrival, none)) == ["OK 2", "spacecraft-1", "spacecraft-3"]
  expect knowledge(state, just_before, 3) fails :missing
  expect knowledge(state, FrameId { sender: :ground, number: each(0, 3) }, none) fails :missing
}

test "what arrives while a frame waits for the transmitter isn't credited to it" {
  var state = state_with("")
  _ = state.send_at("0", :spacecraft)
  _ = state.send_at("95", :ground, "a long upload")
  queued = state.send_at("96", :ground)

  state.advance(at("999"))
  expect frame(state, queued)
    == "OK ground-2 sent=96 leaves=108 arrives=209 bytes=1 state=received payload=x"
  expect knowledge(state, queued, none) == "OK 0"
}

test "the board sees where each frame is, and when the next one arrives" {
  var state = state_with("OUTAGE ground 10 11\nOUTAGE spacecraft 120 121")
  expect status(state) == "OK clock=0 ground=0 spacecraft=0 next=none"
  for time in ["0", "10", "20", "101", "101"] { _ = state.send_at(time, :ground) }

  expect status(state) == "OK clock=101 ground=5 spacecraft=0 next=202"
  expect frames(state, :ground, none) == """
    OK 5
    ground-1 sent=0 leaves=0 arrives=101 bytes=1 state=received
    ground-2 sent=10 leaves=10 arrives=111 bytes=1 state=lost-leaving
    ground-3 sent=20 leaves=20 arrives=121 bytes=1 state=lost-arriving
    ground-4 sent=101 leaves=101 arrives=202 bytes=1 state=in-flight
    ground-5 sent=101 leaves=102 arrives=203 bytes=1 state=queued
    """
}

test "a long list says that it goes on" {
  var state = state_with("")
  for _ in 0..1_001 { _ = state.send_at("0", :spacecraft) }
  reply = state.send_at("2000", :ground)

  first_page = ids_in(frames(state, :spacecraft, none))
  expect first_page == ["OK 1000 more"] + List.filled_by(1_000, i => "spacecraft-{i + 1}")
  expect ids_in(knowledge(state, reply, none)) == first_page
  expect ids_in(frames(state, :spacecraft, 1))[0] == "OK 1000"
  expect ids_in(knowledge(state, reply, 1_000)) == ["OK 1", "spacecraft-1001"]
}

test "a page of what's found holds 1,000 matches, however many frames lie between them" {
  var state = state_with("")
  for i in 0..2_002 { _ = state.send_at("0", :spacecraft, ["ok", "hot"][i % 2]) }

  expect ids_in(find(state, :spacecraft, "hot", none))
    == ["OK 1000 more"] + List.filled_by(1_000, i => "spacecraft-{2 * i + 2}")
  expect ids_in(find(state, :spacecraft, "hot", 2))[0] == "OK 1000"
  expect ids_in(find(state, :spacecraft, "hot", 2_000)) == ["OK 1", "spacecraft-2002"]
}

test "a reply can leave the moment that the frame arrives, and no sooner" {
  var state = state_with("")
  fault = state.send_at("0", each(Side.all))
  state.advance(at("101"))
  expect latest_reply(state, fault, at("500"), 10)
    == "OK in-time known=101 earliest=101 latest=390 margin=289"
  expect latest_reply(state, fault, at("211"), 10)
    == "OK in-time known=101 earliest=101 latest=101 margin=0"
  expect latest_reply(state, fault, at("210.999999"), 10)
    == "OK too-late known=101 earliest=101 latest=100.999999 short=0.000001"
  expect latest_reply(state, fault, at("100"), 10) == "OK unreachable"
}

test "nobody could have replied to a lost frame" {
  var state = state_with(each("OUTAGE ground 100 102", "OUTAGE spacecraft 0 1"))
  fault = state.send_at("0", :spacecraft)
  expect latest_reply(state, fault, at("500"), 10) == "OK lost"
}

test "a reply waits for frames that were sent before its reason arrived, but not for later ones" {
  var state = state_with("")
  fault = state.send_at("0", :spacecraft)
  for time in ["100", "100", "101", "150"] { _ = state.send_at(time, :ground, "x".repeat(50)) }

  expect latest_reply(state, fault, at("310"), 10)
    == "OK in-time known=101 earliest=200 latest=200 margin=99"
  expect latest_reply(state, fault, at("300"), 10)
    == "OK too-late known=101 earliest=200 latest=190 short=10"
}
