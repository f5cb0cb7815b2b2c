// Whether a frame's receiver could have replied in time.
import ./channel { Frame, FrameId, Payload }
import ./deadline { are_apart, covers, meets, Window }
import ./link { FrameSize }
import ./refusal { Refusal }
import ./seconds { Time }
import ./side { Side }
import ./state { State }
import ./timeline { Timeline }

// `known` is when the frame arrives. A reply can leave from `earliest`, which is later if the
// transmitter is still busy then. To meet the deadline, it has to leave by `latest`. It's
// provisional until the frame has arrived, since the replier can still send things that make
// `earliest` later.
pub data Timing { known: Int, earliest: Int, latest: Time, is_provisional: Bool }

pub type Verdict =
  | in_time(Timing)
  | too_late(Timing)
  | unreachable  // No reply could meet the deadline, whenever it left.
  | lost         // The frame never arrives, so there's nothing to reply to.

// Whether a reply could leave at `start`. The replier has to be ready, and what it had sent before
// then has to have left.
pub spec fn can_leave(state: State, replier: Side, ready: Int, start: Int) -> Bool {
  ready <= start and state.sent_by(replier).is_clear_at(start, ready)
}

// Whether `verdict` is right about a reply to `frame`, going only by the record.
spec fn is_right(
  verdict: Verdict,
  state: State,
  replier: Side,
  frame: Frame,
  size: FrameSize,
  due: Time,
) -> Bool {
  timeline = state.loaded() else return false
  if frame.passage.fate is not :delivered { return verdict is :lost }
  match verdict {
    :lost => false
    :unreachable => every start: Time { not meets(timeline, replier, size, start, due) }
    :in_time(timing) | :too_late(timing) => timing.known == frame.passage.arriving.last
      and timing.is_provisional == (timing.known > state.clock)
      and (every start: Int {
        can_leave(state, replier, timing.known, start) == (start >= timing.earliest)
      })
      and meets(timeline, replier, size, timing.latest, due)
      and (every later: Time {
        if later > timing.latest { not meets(timeline, replier, size, later, due) }
      })
      and (verdict is :in_time(_)) == can_leave(state, replier, timing.known, timing.latest)
  }
}

// Judges whether this frame's receiver could have got a reply of `size` bytes back by `due`.
pub fn judge_reply(state: State, id: FrameId, size: FrameSize, due: Time) -> Verdict {
  claim if state.is_valid() {
    match state.sent_by(id.sender).frames.row(id.number) {
      some(frame) => succeeds and is_right(result, state, id.sender.other(), frame, size, due)
      none => fails Refusal.missing
    }
  }

  frame = state.frame(id)
  replier = id.sender.other()
  busy_until = state.sent_by(replier).busy_until(frame.passage.arriving.last)
  judge(state.timeline(), state.clock, frame, replier, busy_until, size, due)
}

// `busy_until` is when the replier finishes transmitting what it sent before `frame` arrived.
fn judge(
  timeline: Timeline,
  clock: Time,
  frame: Frame,
  replier: Side,
  busy_until: Int,
  size: FrameSize,
  due: Time,
) -> Verdict {
  spec arrival = frame.passage.arriving.last
  claim (result is :lost) == (frame.passage.fate is not :delivered)
  claim if result is :in_time(timing) | :too_late(timing) {
    timing.known == arrival
      and timing.is_provisional == (arrival > clock)
      and timing.earliest == max(arrival, busy_until)
      and meets(timeline, replier, size, timing.latest, due)
      and every later: Time {
        if later > timing.latest { not meets(timeline, replier, size, later, due) }
      }
  }

  // Nobody is blamed for missing a chance that came before they could know or act.
  claim if result is :in_time(timing) {
    frame.is_received_by(timing.latest) and busy_until <= timing.latest
  }

  // Nobody is excused who had a chance.
  claim if result is :too_late(_) | :unreachable {
    every start: Time {
      if start >= arrival and start >= busy_until { not meets(timeline, replier, size, start, due) }
    }
  }

  claim if result is :unreachable {
    every start: Time { not meets(timeline, replier, size, start, due) }
  }

  claim if result is :too_late(timing) { timing.latest < timing.earliest }

  if frame.passage.fate is not :delivered { return :lost }

  latest = deadline.latest_departure(timeline, replier, size, due) else return :unreachable
  known = frame.passage.arriving.last
  timing = Timing { known, earliest: max(known, busy_until), latest, is_provisional: known > clock }
  if timing.earliest <= latest { :in_time(timing) } else { :too_late(timing) }
}

// Rule 10 of NOTES.md. Every change continues the record, so none alters a verdict that's final.
pub proof fn final_verdict_stands(
  before: State,
  after: State,
  id: FrameId,
  size: FrameSize,
  due: Time,
) {
  require before.is_valid(), after.is_valid(), after.continues(before)
  claim if judge_reply(before, id, size, due) returns verdict and is_final(verdict) {
    judge_reply(after, id, size, due) == verdict
  }

  if before.sent_by(id.sender).frames.row(id.number) is some(frame) {
    prove after.sent_by(id.sender).frames.row(id.number) == frame
    prove after.loaded() == before.loaded()
    known = frame.passage.arriving.last
    replier = id.sender.other()
    if known <= before.clock {
      after.sent_by(replier).stays_as_busy(before.sent_by(replier), before.clock, known)
    }
  }
}

spec fn is_final(verdict: Verdict) -> Bool {
  match verdict {
    :in_time(timing) | :too_late(timing) => not timing.is_provisional
    :unreachable | :lost => true
  }
}

// Nothing calls this. It proves that `in-time` never blames a side for a chance that it didn't
// have: if the board moves the clock to `latest` and the reply is really sent then, it gets there.
pub fn reply_at_latest_is_in_time(
  edit state: State,
  id: FrameId,
  reply: Payload,
  due: Time,
) -> ProofOnly<Bool> fails nothing {
  claim if (old state).is_valid() { result }

  verdict = judge_reply(state, id, reply.size, due) catch _ { return proof_only(true) }
  :in_time(timing) = verdict else return proof_only(true)
  state.advance(timing.latest) catch _ { return proof_only(true) }

  // The reply takes the place of anything that was sent once the frame had arrived.
  replier = id.sender.other()
  spec has_sent_since = any sent: Int {
    state.sent_by(replier).frames.row(sent) is some(frame) and frame.sent >= timing.known
  }

  number = state.send(replier, timing.latest, reply) catch refusal {
    return proof_only(has_sent_since or refusal is :full)
  }

  proof_only(has_sent_since or state.sent_by(replier).received(number, due) is not none)
}

// ## Windows

// When a reply could leave. The replier is `ready` once the frame has arrived and it has had time
// to decide, and its transmitter is free too from `earliest`.
pub data Chances { ready: Int, earliest: Int, windows: List<Window> }

// Until it's ready, the replier can still send things that make `earliest` later.
pub fn Chances.is_provisional(self, clock: Time) -> Bool { @ready > clock }

// Returns when this frame's receiver could have sent a reply of `size` bytes to arrive by `due`, or
// none if the frame is lost.
pub fn chances(state: State, id: FrameId, size: FrameSize, due: Time, decide: Time) -> Chances? {
  spec replier = id.sender.other()
  claim if state.is_valid() {
    match state.sent_by(id.sender).frames.row(id.number) {
      some(frame) => succeeds
        and (result is not none) == (frame.passage.fate is :delivered)
        and if result is some(found) {
          found.ready == frame.passage.arriving.last + decide
            and are_right(found, state, replier, size, due)
        }
      none => fails Refusal.missing
    }
  }

  frame = state.frame(id)
  if frame.passage.fate is not :delivered { return none }

  ready = frame.passage.arriving.last + decide
  earliest = max(ready, state.sent_by(id.sender.other()).busy_until(ready))
  windows = deadline.windows(state.timeline(), id.sender.other(), size, due, earliest)
  Chances { ready, earliest, windows }
}

// Rule 4 of NOTES.md, going only by the record.
pub spec fn are_right(
  found: Chances,
  state: State,
  replier: Side,
  size: FrameSize,
  due: Time,
) -> Bool {
  timeline = state.loaded() else return false
  are_apart(found.windows)
    and (every start: Int {
      can_leave(state, replier, found.ready, start) == (start >= found.earliest)
    })
    and every start: Time {
      covers(found.windows, start)
        == (start >= found.earliest and meets(timeline, replier, size, start, due))
    }
}

// Rule 10 of NOTES.md, for WINDOWS.
pub proof fn final_chances_stand(
  before: State,
  after: State,
  id: FrameId,
  size: FrameSize,
  due: Time,
  decide: Time,
) {
  require before.is_valid(), after.is_valid(), after.continues(before)
  claim if chances(before, id, size, due, decide) returns found
      and (found is none or found?.is_provisional(before.clock) == false) {
    chances(after, id, size, due, decide) == found and found?.is_provisional(after.clock) != true
  }

  if before.sent_by(id.sender).frames.row(id.number) is some(frame) {
    prove after.sent_by(id.sender).frames.row(id.number) == frame
    prove after.loaded() == before.loaded()
    ready = frame.passage.arriving.last + decide
    replier = id.sender.other()
    if ready <= before.clock {
      after.sent_by(replier).stays_as_busy(before.sent_by(replier), before.clock, ready)
    }
  }
}

// Nothing calls this. It proves that the windows neither blame nor excuse: if the board moves the
// clock to a moment from `earliest` on and the reply is really sent then, it gets there by the
// deadline just when that moment is in a window.
pub fn windows_are_the_real_chances(
  edit state: State,
  id: FrameId,
  reply: Payload,
  due: Time,
  decide: Time,
  moment: Time,
) -> ProofOnly<Bool> fails nothing {
  claim if (old state).is_valid() { result }

  answer = chances(state, id, reply.size, due, decide) catch _ { return proof_only(true) }
  found = answer else return proof_only(true)
  if moment < found.earliest { return proof_only(true) }
  state.advance(moment) catch _ { return proof_only(true) }

  // The reply takes the place of anything that was sent once the replier was ready.
  replier = id.sender.other()
  spec has_sent_since = any sent: Int {
    state.sent_by(replier).frames.row(sent) is some(frame) and frame.sent >= found.ready
  }

  spec is_chance = covers(found.windows, moment)
  number = state.send(replier, moment, reply) catch refusal {
    return proof_only(has_sent_since or refusal is :full or not is_chance)
  }

  spec is_in_time = state.sent_by(replier).received(number, due) is not none
  proof_only(has_sent_since or is_in_time == is_chance)
}
