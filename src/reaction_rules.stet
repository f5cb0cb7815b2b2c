// What LATEST and WINDOWS have to say, going only by the record. Only claims use these.
part of reaction

// Whether a reply could leave at `start`. The replier has to be ready, and what it had sent before
// then has to have left.
pub spec fn can_leave(state: State, replier: Side, ready: Int, start: Int) -> Bool {
  ready <= start and state.sent_by(replier).is_clear_at(start, ready)
}

// Whether `verdict` is right about a reply to `frame`, going only by the record.
spec fn is_right(
  verdict: Verdict,
  state: State,
  replier: Side,
  frame: Frame,
  size: FrameSize,
  due: Time,
) -> Bool {
  timeline = state.loaded() else return false
  if frame.passage.fate is not :delivered { return verdict is :lost }
  match verdict {
    :lost => false
    :unreachable => every start: Time { not meets(timeline, replier, size, start, due) }
    :in_time(timing) | :too_late(timing) => timing.known == frame.passage.arriving.last
      and timing.is_provisional == (timing.known > state.clock)
      and (every start: Int {
        can_leave(state, replier, timing.known, start) == (start >= timing.earliest)
      })
      and meets(timeline, replier, size, timing.latest, due)
      and (every later: Time {
        if later > timing.latest { not meets(timeline, replier, size, later, due) }
      })
      and (verdict is :in_time(_)) == can_leave(state, replier, timing.known, timing.latest)
  }
}

// Rule 4 of NOTES.md, going only by the record.
pub spec fn are_right(
  found: Chances,
  state: State,
  replier: Side,
  size: FrameSize,
  due: Time,
) -> Bool {
  timeline = state.loaded() else return false
  are_apart(found.windows)
    and (every start: Int {
      can_leave(state, replier, found.ready, start) == (start >= found.earliest)
    })
    and every start: Time {
      covers(found.windows, start)
        == (start >= found.earliest and meets(timeline, replier, size, start, due))
    }
}
