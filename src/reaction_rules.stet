// Rule 4 of NOTES.md: what a judgment and its windows have to say, going only by the record. Only
// claims use these.
part of reaction

// Whether a reply could leave at `start`. The replier has to be ready, and what it had sent before
// then has to have left.
spec fn can_leave(state: State, replier: Side, ready: Int, start: Int) -> Bool {
  ready <= start and state.sent_by(replier).is_clear_at(start, ready)
}

spec fn is_right_readiness(it: Readiness, state: State, id: FrameId, decide: Time) -> Bool {
  frame = state.sent_by(id.sender).frames.row(id.number) else return false
  it.replier == id.sender.other()
    and it.known == frame.passage.arriving.last
    and it.ready == it.known + decide
    and it.is_provisional == (it.ready > state.clock)
    and every start: Int {
      can_leave(state, it.replier, it.ready, start) == (start >= it.earliest)
    }
}

spec fn is_right_verdict(
  verdict: Verdict,
  readiness: Readiness,
  timeline: Timeline,
  size: FrameSize,
  due: Time,
) -> Bool {
  replier = readiness.replier
  match verdict {
    :unreachable => every start: Time { not meets(timeline, replier, size, start, due) }
    :in_time(latest) | :too_late(latest) => meets(timeline, replier, size, latest, due)
      and (every later: Time {
        if later > latest { not meets(timeline, replier, size, later, due) }
      })
      and (verdict is :in_time(_)) == (readiness.earliest <= latest)
  }
}

pub spec fn is_right_judgment(
  judgment: Judgment,
  state: State,
  id: FrameId,
  size: FrameSize,
  due: Time,
  decide: Time,
) -> Bool {
  timeline = state.loaded() else return false
  is_right_readiness(judgment.readiness, state, id, decide)
    and is_right_verdict(judgment.verdict, judgment.readiness, timeline, size, due)
}

spec fn are_right_chances(
  found: Chances,
  state: State,
  id: FrameId,
  size: FrameSize,
  due: Time,
  decide: Time,
) -> Bool {
  timeline = state.loaded() else return false
  is_right_readiness(found.readiness, state, id, decide)
    and are_apart(found.windows)
    and every start: Time {
      covers(found.windows, start)
        == (start >= found.readiness.earliest
          and meets(timeline, id.sender.other(), size, start, due))
    }
}
