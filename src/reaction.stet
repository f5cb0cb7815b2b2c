// Whether a frame's receiver could have replied in time.
part reaction_rules, proofs/reaction

import ./channel { Frame, FrameId, Payload }
import ./deadline { are_apart, covers, meets, Window }
import ./link { FrameSize }
import ./refusal { Refusal }
import ./seconds { Time }
import ./side { Side }
import ./state { State }
import ./timeline { Timeline }

// `known` is when the frame arrives. A reply can leave from `earliest`, which is later if the
// transmitter is still busy then. To meet the deadline, it has to leave by `latest`. It's
// provisional until the frame has arrived, since the replier can still send things that make
// `earliest` later.
pub data Timing { known: Int, earliest: Int, latest: Time, is_provisional: Bool }

pub type Verdict =
  | in_time(Timing)
  | too_late(Timing)
  | unreachable  // No reply could meet the deadline, whenever it left.
  | lost         // The frame never arrives, so there's nothing to reply to.

// Judges whether this frame's receiver could have got a reply of `size` bytes back by `due`.
pub fn judge_reply(state: State, id: FrameId, size: FrameSize, due: Time) -> Verdict {
  claim if state.is_valid() {
    match state.sent_by(id.sender).frames.row(id.number) {
      some(frame) => succeeds and is_right(result, state, id.sender.other(), frame, size, due)
      none => fails Refusal.missing
    }
  }

  frame = state.frame(id)
  replier = id.sender.other()
  busy_until = state.sent_by(replier).busy_until(frame.passage.arriving.last)
  judge(state.timeline(), state.clock, frame, replier, busy_until, size, due)
}

// `busy_until` is when the replier finishes transmitting what it sent before `frame` arrived.
fn judge(
  timeline: Timeline,
  clock: Time,
  frame: Frame,
  replier: Side,
  busy_until: Int,
  size: FrameSize,
  due: Time,
) -> Verdict {
  spec arrival = frame.passage.arriving.last
  claim (result is :lost) == (frame.passage.fate is not :delivered)
  claim if result is :in_time(timing) | :too_late(timing) {
    timing.known == arrival
      and timing.is_provisional == (arrival > clock)
      and timing.earliest == max(arrival, busy_until)
      and meets(timeline, replier, size, timing.latest, due)
      and every later: Time {
        if later > timing.latest { not meets(timeline, replier, size, later, due) }
      }
  }

  // Nobody is blamed for missing a chance that came before they could know or act.
  claim if result is :in_time(timing) {
    frame.is_received_by(timing.latest) and busy_until <= timing.latest
  }

  // Nobody is excused who had a chance.
  claim if result is :too_late(_) | :unreachable {
    every start: Time {
      if start >= arrival and start >= busy_until { not meets(timeline, replier, size, start, due) }
    }
  }

  claim if result is :unreachable {
    every start: Time { not meets(timeline, replier, size, start, due) }
  }

  claim if result is :too_late(timing) { timing.latest < timing.earliest }

  if frame.passage.fate is not :delivered { return :lost }

  latest = deadline.latest_departure(timeline, replier, size, due) else return :unreachable
  known = frame.passage.arriving.last
  timing = Timing { known, earliest: max(known, busy_until), latest, is_provisional: known > clock }
  if timing.earliest <= latest { :in_time(timing) } else { :too_late(timing) }
}

// ## Windows

// When a reply could leave. The replier is `ready` once the frame has arrived and it has had time
// to decide, and its transmitter is free too from `earliest`.
pub data Chances { ready: Int, earliest: Int, windows: List<Window> }

// Until it's ready, the replier can still send things that make `earliest` later.
pub fn Chances.is_provisional(self, clock: Time) -> Bool { @ready > clock }

// Returns when this frame's receiver could have sent a reply of `size` bytes to arrive by `due`, or
// none if the frame is lost.
pub fn chances(state: State, id: FrameId, size: FrameSize, due: Time, decide: Time) -> Chances? {
  spec replier = id.sender.other()
  claim if state.is_valid() {
    match state.sent_by(id.sender).frames.row(id.number) {
      some(frame) => succeeds
        and (result is not none) == (frame.passage.fate is :delivered)
        and if result is some(found) {
          found.ready == frame.passage.arriving.last + decide
            and are_right(found, state, replier, size, due)
        }
      none => fails Refusal.missing
    }
  }

  frame = state.frame(id)
  if frame.passage.fate is not :delivered { return none }

  ready = frame.passage.arriving.last + decide
  earliest = max(ready, state.sent_by(id.sender.other()).busy_until(ready))
  windows = deadline.windows(state.timeline(), id.sender.other(), size, due, earliest)
  Chances { ready, earliest, windows }
}
