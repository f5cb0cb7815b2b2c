// All that a station is told of the record, apart from the clock. privacy.stet proves that none of
// it depends on a frame that hasn't arrived, so add a proof there for any function that's new here,
// before package.stet lets a station call it.
import ./channel { Frame, FrameId, Payload }
import ./listing { Entry, Page, Stage }
import ./refusal { Refusal }
import ./seconds { Time }
import ./side { Side }
import ./state { State }
import ./timeline { Antenna, Span }
import ./words

pub const frames_per_batch = 1_000

// `after` is the last frame that the client says it has. The count is of the frames that are saved
// so far, and a SEND from an earlier connection may still add to it.
pub fn welcome(state: State, side: Side, after: Int?) -> Text {
  if after is some(number) {
    _ = state.sent_by(side.other()).arrival_of(number, state.clock)
  }

  "OK {side.name} sent={state.sent_by(side).frames.size()}"
}

// Returns the numbers of the next frames that this side had received by `time`.
pub fn next_batch(state: State, side: Side, time: Time, after: Int?) -> List<Int> {
  require time <= state.clock
  spec incoming = state.sent_by(side.other())
  claim succeeds == incoming.can_resume(after, time)
  claim if succeeds and incoming.received_by(time, after, 1_000) returns page {
    result == page.map(row => row.0)
  }

  state.sent_by(side.other()).received_by(time, after, frames_per_batch).map(row => row.0)
}

pub fn frame_line(state: State, side: Side, number: Int) -> Text {
  id = FrameId { sender: side.other(), number }
  arrival = state.sent_by(id.sender).arrival_of(number, state.clock)
  "FRAME {id} {seconds.format(arrival)} {words.escape(state.sent_by(id.sender).payload(number))}"
}

pub fn own_frames(state: State, side: Side, after: Int?) -> Page<Entry> {
  // It has each of the next frames once and in order, and none of the other side's.
  spec own = state.sent_by(side)
  spec skipped = after else 0
  claim result.items.size == min(1_000, max(own.count() - skipped, 0))
  claim result.has_more == (own.count() - skipped > 1_000)
  claim every i in 0..result.items.size {
    entry = result.items[i]
    entry.id.sender == side
      and entry.id.number == skipped + 1 + i
      and own.frames.row(skipped + 1 + i) is some(frame)
      and tells_of(entry, frame)
      and if state.is_valid() { is_right_stage(entry.stage, state, side, frame) }
  }

  listing.page(limit => {
    state.sent_by(side).sent_after(after, limit).map(((number, frame)) => {
      listing.entry(FrameId { sender: side, number }, frame, stage_for_sender(state, side, frame))
    })
  })
}

// Whether an entry has the frame's own times and size.
spec fn tells_of(entry: Entry, frame: Frame) -> Bool {
  entry.sent == frame.sent
    and entry.leaves == frame.passage.leaving.first
    and entry.arrives == frame.passage.arriving.last
    and entry.size == frame.size
}

// Whether this is the state that README.md gives a side's own frame.
spec fn is_right_stage(stage: Stage, state: State, side: Side, frame: Frame) -> Bool {
  timeline = state.loaded() else return false
  (clock, leaving, arrives) = (state.clock, frame.passage.leaving, frame.passage.arriving.last)
  is_touched = is_touched_by(frame, timeline.antenna(side), clock)
  match stage {
    :lost_leaving => is_touched
    :queued => not is_touched and clock < leaving.first
    :in_flight => not is_touched and leaving.first <= clock < arrives
    :unknown => not is_touched and leaving.first <= clock and arrives <= clock
    :received | :lost_arriving => false
  }
}

// Whether the antenna was out at some moment up to `clock` at which the frame was leaving.
spec fn is_touched_by(frame: Frame, antenna: Antenna, clock: Time) -> Bool {
  leaving = frame.passage.leaving
  any moment in leaving.first..=min(leaving.last, clock) { antenna.is_out_at(moment) }
}

// Unlike the board, a sender can't be told whether its frame is received. That depends on the other
// side's antenna, and no frame has brought news of it.
fn stage_for_sender(state: State, side: Side, frame: Frame) -> Stage {
  if state.clock < frame.passage.leaving.first { return :queued }
  if has_met_outage(state, side, frame) { return :lost_leaving }
  if state.clock < frame.passage.arriving.last { :in_flight } else { :unknown }
}

// Whether the side's own outage has touched a frame by now. The saved fate covers outages to come,
// so it only settles that once the frame has left. That leaves one frame to search the outages for.
fn has_met_outage(state: State, side: Side, frame: Frame) -> Bool {
  require frame.passage.leaving.first <= state.clock
  claim if state.loaded() is some(timeline) and frame.passage.follows(timeline, side) {
    result == is_touched_by(frame, timeline.antenna(side), state.clock)
  } by {
    if state.loaded() is some(timeline) and frame.passage.follows(timeline, side) {
      so_far = Span { ..frame.passage.leaving, last: min(frame.passage.leaving.last, state.clock) }
      timeline.antenna(side).is_out_at_some_moment(so_far)
    }
  }

  leaving = frame.passage.leaving
  if leaving.last <= state.clock { return frame.passage.fate is :lost_leaving }

  timeline = state.timeline() catch _ { panic("a frame is only sent once there's a timeline") }
  timeline.antenna(side).outage_during(Span { first: leaving.first, last: state.clock }) is not none
}

// The reply is the same whatever the frame's fate, which its sender has no way to know.
pub fn send(edit state: State, side: Side, now: Time, payload: Payload, named: Int?) -> Text {
  // A frame that names its id is only saved under that id, while it's free. No frame is ever
  // removed, so however often it's sent, it's in the record at most once.
  spec before = (old state).sent_by(side)
  claim if (old state).is_valid() and named is some(number) {
    state.sent_by(side).frames.differs_only_at(before.frames, number)
      and succeeds
        == (before.frames.row(number) is none
          and state.sent_by(side).frames.row(number) is not none)
      and (fails Refusal.taken or fails Refusal.clash) == (before.frames.row(number) is not none)
  }

  // A sender stops trying once it's told `OK` or `taken`, so the record then has its very frame.
  claim if named is some(number) and (succeeds or fails Refusal.taken) {
    state.sent_by(side).frame_matches(number, now, payload)
  }

  "OK {FrameId { sender: side, number: state.send(side, now, payload, named) }}"
}
