// Grows a random record, and compares the board's reports and a side's list with the slow model.
import random
import ./channel { FrameId }
import ./fault { Fault }
import ./model { horizon, random_fault, random_letters, random_payload, World }
import ./reports
import ./side { Side }
import ./state { State }
import ./timeline_text
import ./view

// The relay's record and the model's world, which are given the same timeline and the same frames.
type Twins { state: State, world: World }

fn Twins.new(edit rng: random.Rng) -> Twins {
  var twins = Twins { state: State.new(), world: model.random_world(edit rng) }
  twins.state.load(timeline_text.parse(twins.world.entries))
  twins
}

fn Twins.send_after(edit self, micros: Int, sender: Side, payload: Str) -> FrameId {
  @world.clock += micros
  @state.advance(@world.clock)
  @world.send(sender, payload)
  FrameId { sender, number: @state.send(sender, @world.clock, copy payload.bytes) }
}

// Has either side send this, often without moving the clock first.
fn Twins.step(edit self, edit rng: random.Rng, payload: Str) -> FrameId {
  micros = rng.below(3) * rng.below(8)
  @send_after(micros, Side.all[rng.below(2)], payload)
}

// A question that's asked again as the record grows, with the first reply that wasn't provisional.
data Repeated<T> { question: T, final_reply: Text? = none }

fn Repeated.expect_unchanged_if_final(edit self, reply: Str) {
  if @final_reply is some(final_reply) {
    expect reply == final_reply
  } else if not reply.lines()[0].ends_with(" provisional") {
    @final_reply = "{reply}"
  }
}

// ## Lists, LATEST and WINDOWS

test "the reports agree with the model" (seed: u64) {
  var rng = random.new(seed)
  var twins = Twins(edit rng)
  for _ in 0..16 {
    sender = twins.step(edit rng, random_payload(edit rng)).sender
    expect reports.status(twins.state) == twins.world.status()
    expect reports.frames(twins.state, sender, none)
      == twins.world.listing(twins.world.sent_by(sender))
  }

  Twins { state, world } = twins
  for frame in world.log {
    id = FrameId { sender: frame.sender, number: frame.number }
    expect reports.frame(state, id) == "OK {world.describe(frame)} payload={frame.payload}"
    expect reports.frames(state, frame.sender, frame.number)
      == world.listing(world.sent_by(frame.sender)[frame.number..])

    text = random_payload(edit rng).last_bytes(1 + rng.below(2))
    found = world.containing(frame.sender, text)
    expect reports.find(state, frame.sender, text, none) == world.listing(found)
    expect reports.find(state, frame.sender, text, frame.number)
      == world.listing(found.filter(later => later.number > frame.number))

    known = world.received(frame.sender, frame.sent)
    expect reports.knowledge(state, id, none) == world.listing(known)
    for at, last in known {
      expect reports.knowledge(state, id, last.number) == world.listing(known[at + 1..])
    }

    (due, size) = (rng.below(horizon), 1 + rng.below(3))
    expect reports.latest_reply(state, id, due, size) == world.latest_reply(frame, due, size)

    decide = rng.below(3) * rng.below(12)
    for after in [none, some(rng.below(horizon))] {
      expect reports.windows(state, id, due, size, decide, after)
        == world.windows(frame, due, size, decide, after)
    }
  }
}

test "a side's list of its own frames agrees with the model" (seed: u64) {
  var rng = random.new(seed)
  var twins = Twins(edit rng)
  for _ in 0..16 {
    _ = twins.step(edit rng, random_payload(edit rng))
    for side in Side.all {
      for after in [none, some(rng.below(10))] {
        frames = twins.world.sent_by(side).filter(frame => frame.number > (after else 0))
        expect view.own_frames(twins.state, side, after).reply(entry => entry.line())
          == twins.world.own_listing(frames)
      }
    }
  }
}

data LatestQuestion { id: FrameId, due: Int }

test "once LATEST has answered without `provisional`, its answer never changes" (seed: u64) {
  var rng = random.new(seed)
  var twins = Twins(edit rng), asked = List<Repeated<LatestQuestion>>()
  for _ in 0..16 {
    sent = twins.step(edit rng, random_payload(edit rng))
    asked.push(Repeated { question: LatestQuestion { id: sent, due: rng.below(horizon) } })
    for edit repeated in asked {
      LatestQuestion { id, due } = repeated.question
      repeated.expect_unchanged_if_final(reports.latest_reply(twins.state, id, due, 1))
    }
  }
}

data WindowsQuestion { id: FrameId, decide: Int }

test "once WINDOWS has answered without `provisional`, its answer never changes" (seed: u64) {
  var rng = random.new(seed)
  var twins = Twins(edit rng), asked = List<Repeated<WindowsQuestion>>()
  for _ in 0..16 {
    sent = twins.step(edit rng, random_payload(edit rng))
    asked.push(Repeated { question: WindowsQuestion { id: sent, decide: rng.below(20) } })
    for edit repeated in asked {
      WindowsQuestion { id, decide } = repeated.question
      repeated.expect_unchanged_if_final(reports.windows(twins.state, id, horizon, 1, decide, none))
    }
  }
}

// ## Faults

test "FAULT agrees with the model as the record grows, and a final answer never changes" (
  seed: u64,
) {
  var rng = random.new(seed)
  var twins = Twins(edit rng)
  var asked = List.filled_by(8, _ => Repeated { question: random_fault(edit rng) })
  for _ in 0..24 {
    _ = twins.step(edit rng, random_letters(edit rng, 3))
    for edit repeated in asked {
      reply = reports.finding(twins.state, repeated.question)
      expect reply == twins.world.finding(repeated.question)
      repeated.expect_unchanged_if_final(reply)
    }
  }
}

// The test above seldom has a first alarm that waits for the transmitter. Here most frames do.
test "FAULT agrees with the model about a backlog, whatever the deadline" (seed: u64) {
  var rng = random.new(seed)
  var twins = Twins(edit rng)
  fault = Fault { ..random_fault(edit rng), after: rng.below(4) }
  for _ in 0..8 {
    _ = twins.send_after(rng.below(2) * rng.below(6), fault.side, random_letters(edit rng, 3))
  }

  for due in 0..horizon {
    asked = Fault { ..fault, due }
    expect reports.finding(twins.state, asked) == twins.world.finding(asked)
  }
}
