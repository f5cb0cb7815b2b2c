// What follows from the claims in reaction.stet. None of this runs.
part of reaction

// ## Final answers

// Rule 10 of NOTES.md. Every change continues the record, so none alters a verdict that's final.
pub proof fn final_verdict_stands(
  before: State,
  after: State,
  id: FrameId,
  size: FrameSize,
  due: Time,
) {
  require before.is_valid(), after.is_valid(), after.continues(before)
  claim if judge_reply(before, id, size, due) returns verdict and is_final(verdict) {
    judge_reply(after, id, size, due) == verdict
  }

  if before.sent_by(id.sender).frames.row(id.number) is some(frame) {
    prove after.sent_by(id.sender).frames.row(id.number) == frame
    prove after.loaded() == before.loaded()
    known = frame.passage.arriving.last
    replier = id.sender.other()
    if known <= before.clock {
      after.sent_by(replier).stays_as_busy(before.sent_by(replier), before.clock, known)
    }
  }
}

spec fn is_final(verdict: Verdict) -> Bool {
  match verdict {
    :in_time(timing) | :too_late(timing) => not timing.is_provisional
    :unreachable | :lost => true
  }
}

// Rule 10 of NOTES.md, for WINDOWS.
pub proof fn final_chances_stand(
  before: State,
  after: State,
  id: FrameId,
  size: FrameSize,
  due: Time,
  decide: Time,
) {
  require before.is_valid(), after.is_valid(), after.continues(before)
  claim if chances(before, id, size, due, decide) returns found
      and (found is none or found?.is_provisional(before.clock) == false) {
    chances(after, id, size, due, decide) == found and found?.is_provisional(after.clock) != true
  }

  if before.sent_by(id.sender).frames.row(id.number) is some(frame) {
    prove after.sent_by(id.sender).frames.row(id.number) == frame
    prove after.loaded() == before.loaded()
    ready = frame.passage.arriving.last + decide
    replier = id.sender.other()
    if ready <= before.clock {
      after.sent_by(replier).stays_as_busy(before.sent_by(replier), before.clock, ready)
    }
  }
}

// ## Replies that are really sent

// Proves that `in-time` never blames a side for a chance that it didn't
// have: if the board moves the clock to `latest` and the reply is really sent then, it gets there.
pub fn reply_at_latest_is_in_time(
  edit state: State,
  id: FrameId,
  reply: Payload,
  due: Time,
) -> ProofOnly<Bool> fails nothing {
  claim if (old state).is_valid() { result }

  verdict = judge_reply(state, id, reply.size, due) catch _ { return proof_only(true) }
  :in_time(timing) = verdict else return proof_only(true)
  state.advance(timing.latest) catch _ { return proof_only(true) }

  // The reply takes the place of anything that was sent once the frame had arrived.
  replier = id.sender.other()
  spec has_sent_since = any sent: Int {
    state.sent_by(replier).frames.row(sent) is some(frame) and frame.sent >= timing.known
  }

  number = state.send(replier, timing.latest, reply) catch refusal {
    return proof_only(has_sent_since or refusal is :full)
  }

  proof_only(has_sent_since or state.sent_by(replier).received(number, due) is not none)
}

// Proves that the windows neither blame nor excuse: if the board moves the
// clock to a moment from `earliest` on and the reply is really sent then, it gets there by the
// deadline just when that moment is in a window.
pub fn windows_are_the_real_chances(
  edit state: State,
  id: FrameId,
  reply: Payload,
  due: Time,
  decide: Time,
  moment: Time,
) -> ProofOnly<Bool> fails nothing {
  claim if (old state).is_valid() { result }

  answer = chances(state, id, reply.size, due, decide) catch _ { return proof_only(true) }
  found = answer else return proof_only(true)
  if moment < found.earliest { return proof_only(true) }
  state.advance(moment) catch _ { return proof_only(true) }

  // The reply takes the place of anything that was sent once the replier was ready.
  replier = id.sender.other()
  spec has_sent_since = any sent: Int {
    state.sent_by(replier).frames.row(sent) is some(frame) and frame.sent >= found.ready
  }

  spec is_chance = covers(found.windows, moment)
  number = state.send(replier, moment, reply) catch refusal {
    return proof_only(has_sent_since or refusal is :full or not is_chance)
  }

  spec is_in_time = state.sent_by(replier).received(number, due) is not none
  proof_only(has_sent_since or is_in_time == is_chance)
}
