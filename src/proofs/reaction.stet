// What follows from the claims in reaction.stet. None of this runs.
part of reaction

// ## Final answers

// Rule 10 of NOTES.md. Every change continues the record, so none alters a judgment that's final.
pub proof fn final_judgment_stands(
  before: State,
  after: State,
  id: FrameId,
  size: FrameSize,
  due: Time,
  decide: Time,
) {
  require before.is_valid(), after.is_valid(), after.continues(before)
  claim if judge(before, id, size, due, decide) returns judgment
      and judgment?.readiness.is_provisional != true {
    judge(after, id, size, due, decide) == judgment
  }

  // LATEST gives no times with `unreachable`, so that's final even before the frame has arrived.
  claim if judge(before, id, size, due, decide) returns some(judgment)
      and judgment.verdict is :unreachable {
    judge(after, id, size, due, decide)?.verdict == :unreachable
  }

  past_stands(before, after, id, decide)
}

// Rule 10 of NOTES.md, for WINDOWS.
pub proof fn final_chances_stand(
  before: State,
  after: State,
  id: FrameId,
  size: FrameSize,
  due: Time,
  decide: Time,
) {
  require before.is_valid(), after.is_valid(), after.continues(before)
  claim if chances(before, id, size, due, decide) returns found
      and found?.readiness.is_provisional != true {
    chances(after, id, size, due, decide) == found
  }

  past_stands(before, after, id, decide)
}

// The frame and the timeline stay as they were. So does the replier's queue, once it's ready.
proof fn past_stands(before: State, after: State, id: FrameId, decide: Time) {
  require before.is_valid(), after.is_valid(), after.continues(before)

  spec replier = id.sender.other()
  claim if before.sent_by(id.sender).frames.row(id.number) is some(frame) {
    ready = frame.passage.arriving.last + decide
    after.sent_by(id.sender).frames.row(id.number) == frame
      and after.loaded() == before.loaded()
      and if ready <= before.clock {
        after.sent_by(replier).busy_until(ready) == before.sent_by(replier).busy_until(ready)
      }
  }

  if before.sent_by(id.sender).frames.row(id.number) is some(frame) {
    ready = frame.passage.arriving.last + decide
    if ready <= before.clock {
      after.sent_by(replier).stays_as_busy(before.sent_by(replier), before.clock, ready)
    }
  }
}

// ## Replies that are really sent

// Proves that `in-time` never blames a side for a chance that it didn't
// have: if the board moves the clock to `latest` and the reply is really sent then, it gets there.
pub fn reply_at_latest_is_in_time(
  edit state: State,
  id: FrameId,
  reply: Payload,
  due: Time,
) -> ProofOnly<Bool> fails nothing {
  claim if (old state).is_valid() { result }

  answer = judge(state, id, reply.size, due, decide: 0) catch _ { return proof_only(true) }
  judgment = answer else return proof_only(true)
  :in_time(latest) = judgment.verdict else return proof_only(true)
  state.advance(latest) catch _ { return proof_only(true) }

  // The reply takes the place of anything that was sent once the frame had arrived.
  replier = id.sender.other()
  spec has_sent_since = any sent: Int {
    state.sent_by(replier).frames.row(sent) is some(frame)
      and frame.sent >= judgment.readiness.known
  }

  number = state.send(replier, latest, reply) catch refusal {
    return proof_only(has_sent_since or refusal is :full)
  }

  proof_only(has_sent_since or state.sent_by(replier).received(number, due) is not none)
}

// Proves that the windows neither blame nor excuse: if the board moves the
// clock to a moment from `earliest` on and the reply is really sent then, it gets there by the
// deadline just when that moment is in a window.
pub fn windows_are_the_real_chances(
  edit state: State,
  id: FrameId,
  reply: Payload,
  due: Time,
  decide: Time,
  moment: Time,
) -> ProofOnly<Bool> fails nothing {
  claim if (old state).is_valid() { result }

  answer = chances(state, id, reply.size, due, decide) catch _ { return proof_only(true) }
  found = answer else return proof_only(true)
  if moment < found.readiness.earliest { return proof_only(true) }
  state.advance(moment) catch _ { return proof_only(true) }

  // The reply takes the place of anything that was sent once the replier was ready.
  replier = id.sender.other()
  spec has_sent_since = any sent: Int {
    state.sent_by(replier).frames.row(sent) is some(frame) and frame.sent >= found.readiness.ready
  }

  spec is_chance = covers(found.windows, moment)
  number = state.send(replier, moment, reply) catch refusal {
    return proof_only(has_sent_since or refusal is :full or not is_chance)
  }

  spec is_in_time = state.sent_by(replier).received(number, due) is not none
  proof_only(has_sent_since or is_in_time == is_chance)
}
