// Whether a frame's receiver could have replied in time, and when it could have sent the reply.
part reaction_rules, proofs/reaction

import ./channel { FrameId, Payload }
import ./deadline { are_apart, covers, meets, Window }
import ./link { FrameSize }
import ./refusal { Refusal }
import ./seconds { Time }
import ./side { Side }
import ./state { State }
import ./timeline { Timeline }

// ## Getting ready

// The frame arrives at `known`. The replier is `ready` once it has had time to decide, and its
// transmitter is free too from `earliest`. That's provisional until it's ready, since it can still
// send things that make `earliest` later.
pub data Readiness { replier: Side, known: Int, ready: Int, earliest: Int, is_provisional: Bool }

// Returns none if the frame is lost, since there's then nothing to reply to.
fn readiness_for(state: State, id: FrameId, decide: Time) -> Readiness? {
  claim match state.sent_by(id.sender).frames.row(id.number) {
    some(frame) => succeeds
      and (result is not none) == (frame.passage.fate is :delivered)
      and if result is some(it) {
        it.replier == id.sender.other()
          and it.known == frame.passage.arriving.last
          and it.ready == it.known + decide
          and it.earliest == max(it.ready, state.sent_by(it.replier).busy_until(it.ready))
          and it.is_provisional == (it.ready > state.clock)
      }
    none => fails Refusal.missing
  }

  frame = state.frame(id)
  if frame.passage.fate is not :delivered { return none }

  (replier, known) = (id.sender.other(), frame.passage.arriving.last)
  ready = known + decide
  earliest = max(ready, state.sent_by(replier).busy_until(ready))
  Readiness { replier, known, ready, earliest, is_provisional: ready > state.clock }
}

// ## The verdict

// The time is `latest`, the last moment at which a reply could leave and meet the deadline.
pub type Verdict =
  | in_time(Time)
  | too_late(Time)
  | unreachable  // No reply could meet the deadline, whenever it left.

pub data Judgment { readiness: Readiness, verdict: Verdict }

// Judges whether this frame's receiver could have got a reply of `size` bytes back by `due`.
// Returns none if the frame is lost.
pub fn judge(state: State, id: FrameId, size: FrameSize, due: Time, decide: Time) -> Judgment? {
  spec asked = state.sent_by(id.sender).frames.row(id.number)
  claim if state.is_valid() {
    match asked {
      some(frame) => succeeds
        and (result is not none) == (frame.passage.fate is :delivered)
        and if result is some(judgment) {
          is_right_judgment(judgment, state, id, size, due, decide)
        }
      none => fails Refusal.missing
    }
  }

  // Nobody is blamed for missing a chance that came before they could know or act.
  spec replier = id.sender.other()
  claim if succeeds and result?.verdict is some(:in_time(latest)) {
    asked is some(frame)
      and frame.is_received_by(latest)
      and state.sent_by(replier).busy_until(frame.passage.arriving.last + decide) <= latest
  }

  // Nobody is excused who had a chance.
  claim if succeeds and result?.verdict is some(:too_late(_) | :unreachable) {
    asked is some(frame) and state.loaded() is some(timeline) and every start: Time {
      ready = frame.passage.arriving.last + decide
      if start >= ready and start >= state.sent_by(replier).busy_until(ready) {
        not meets(timeline, replier, size, start, due)
      }
    }
  }

  readiness = try readiness_for(state, id, decide)
  Judgment { readiness, verdict: readiness.verdict(state.timeline(), size, due) }
}

fn Readiness.verdict(self, timeline: Timeline, size: FrameSize, due: Time) -> Verdict {
  claim is_right_verdict(result, self, timeline, size, due)

  latest = deadline.latest_departure(timeline, @replier, size, due) else return :unreachable
  if @earliest <= latest { :in_time(latest) } else { :too_late(latest) }
}

// ## Windows

pub data Chances { readiness: Readiness, windows: List<Window> }

// Returns when this frame's receiver could have sent a reply of `size` bytes to arrive by `due`, or
// none if the frame is lost.
pub fn chances(state: State, id: FrameId, size: FrameSize, due: Time, decide: Time) -> Chances? {
  claim if state.is_valid() {
    match state.sent_by(id.sender).frames.row(id.number) {
      some(frame) => succeeds
        and (result is not none) == (frame.passage.fate is :delivered)
        and if result is some(found) { are_right_chances(found, state, id, size, due, decide) }
      none => fails Refusal.missing
    }
  }

  readiness = try readiness_for(state, id, decide)
  Chances { readiness, windows: readiness.windows(state.timeline(), size, due) }
}

pub fn Readiness.windows(self, timeline: Timeline, size: FrameSize, due: Time) -> List<Window> {
  deadline.windows(timeline, @replier, size, due, @earliest)
}
