// The saved record of the reenactment, and the rules that every change to it has to follow.
import server/saved_state
import server/store
import ./channel { Channel, Frame, FrameId, Payload, Quota }
import ./refusal { Refusal }
import ./seconds { Time }
import ./side { Side }
import ./timeline { Timeline }

// A timeline can be large, and every change copies the fields that aren't tables. So it's kept as a
// table's only row, which is frozen so that reading it doesn't copy it either.
const timeline_key = 0

pub type State {
  pub readonly clock: Time = 0,
  timelines: store.Table<Int, Frozen<Timeline>> = store.Table(),
  from_ground: Channel = Channel(),
  from_spacecraft: Channel = Channel(),
}

pub State is store.Tables

pub const database = saved_state.Database<State>.new()

pub fn State.new() -> State { State {} }

pub State is saved_state.Stored {
  fn rules(before: State, after: State, edit tx: saved_state.Tx) {
    kept_clock = tx.keeps_rule("the clock never goes back", after.clock >= before.clock)
    proved require kept_clock

    timeline_is_fixed =
      not before.has_started() or after.timelines.all_old_rows(before.timelines, _ => false)
    kept_timeline_is_fixed =
      tx.keeps_rule("the timeline is fixed once a frame is sent", timeline_is_fixed)
    proved require kept_timeline_is_fixed

    frames_are_fixed = is_extended(before.from_ground, after.from_ground)
      and is_extended(before.from_spacecraft, after.from_spacecraft)
    kept_frames_are_fixed = tx.keeps_rule("a frame is never changed or removed", frames_are_fixed)
    proved require kept_frames_are_fixed

    none_is_early = after.new_frames_are_timely(before.from_ground, after.from_ground)
      and after.new_frames_are_timely(before.from_spacecraft, after.from_spacecraft)
    kept_none_is_early =
      tx.keeps_rule("no frame arrives before its sending time plus travel time", none_is_early)
    proved require kept_none_is_early

    // These are only proved, since a check would scan the outages a second time for each frame.
    if not tx.skips_proof {
      proved require if before.is_valid() { after.is_valid() }
      proved require if before.is_valid() { after.times_new_frames_right(before) }
      proved require if before.is_valid() { after.continues(before) }
    }
  }
}

fn is_extended(before: Channel, after: Channel) -> Bool {
  after.frames.all_old_rows(before.frames, _ => false)
    and after.contents.all_old_rows(before.contents, _ => false)
}

fn State.new_frames_are_timely(self, before: Channel, after: Channel) -> Bool {
  after.frames.all_changes(before.frames, (_, _, new_frame) => {
    new_frame is some(frame)
      and frame.sent == @clock
      and @timelines.get(timeline_key) is some(timeline)
      and frame.keeps_to(timeline)
  })
}

// Every frame in the record left in its turn, and has the arrival and the fate that the loaded
// timeline then gives it. That's true of an older relay's record too.
pub spec fn State.is_valid(self) -> Bool {
  timeline = @loaded() else return @from_ground.is_unused() and @from_spacecraft.is_unused()
  @from_ground.is_valid(timeline, :ground, @clock)
    and @from_spacecraft.is_valid(timeline, :spacecraft, @clock)
}

// Rule 9 of NOTES.md, for every frame that this relay saves.
spec fn State.times_new_frames_right(self, before: State) -> Bool {
  timeline = @loaded() else return true
  @from_ground.times_new_frames_right(before.from_ground, timeline, :ground)
    and @from_spacecraft.times_new_frames_right(before.from_spacecraft, timeline, :spacecraft)
}

// Whether this record is `before`, with nothing added that happened before its clock.
pub spec fn State.continues(self, before: State) -> Bool {
  @clock >= before.clock
    and (not before.has_started() or @loaded() == before.loaded())
    and @from_ground.continues(before.from_ground, before.clock)
    and @from_spacecraft.continues(before.from_spacecraft, before.clock)
}

pub proof fn new_state_is_valid() { claim State {}.is_valid() }

// Rule 2 of NOTES.md, for any frame that was ever saved.
pub proof fn only_outages_lose_frames(state: State, sender: Side, number: Int) {
  require state.is_valid()
  claim if state.sent_by(sender).frames.row(number) is some(frame) {
    state.loaded() is some(timeline)
      and frame.sent <= frame.passage.leaving.first < frame.passage.leaving.last
      and frame.passage.arriving.first == timeline.travel.arrival(frame.passage.leaving.first)
      and frame.passage.arriving.last == timeline.travel.arrival(frame.passage.leaving.last)
      and (frame.passage.fate is not :delivered)
        == (timeline.antenna(sender).is_out_during(frame.passage.leaving)
          or timeline.antenna(sender.other()).is_out_during(frame.passage.arriving))
  }
}

// ## Reading

pub spec fn State.loaded(self) -> Frozen<Timeline>? { @timelines.row(timeline_key) }

pub fn State.timeline(self) -> Frozen<Timeline> {
  @timelines.get(timeline_key) else fail Refusal.unloaded
}

pub fn State.sent_by(self, side: Side) -> read Channel {
  claim identical(result, if side is :ground { @from_ground } else { @from_spacecraft })

  match side {
    :ground => @from_ground
    :spacecraft => @from_spacecraft
  }
}

pub fn State.frame(self, id: FrameId) -> Frame {
  @sent_by(id.sender).frames.get(id.number) else fail Refusal.missing
}

// Returns a page of the frames that this one's sender had received when it handed this one over.
pub fn State.known_to_sender(self, id: FrameId, after: Int?, limit: Size) -> List<(Int, Frame)> {
  // A sender is never credited with a frame that was lost or still in flight.
  claim if succeeds {
    @sent_by(id.sender).frames.row(id.number) is some(asked) and every (number, known) in result {
      @sent_by(id.sender.other()).frames.row(number) == known
        and known.passage.fate is :delivered
        and known.passage.arriving.last <= asked.sent
    }
  }

  // It's credited with all that had arrived, once and in order.
  spec incoming = @sent_by(id.sender.other())
  claim if @sent_by(id.sender).frames.row(id.number) is some(asked)
      and incoming.can_resume(after, asked.sent) {
    succeeds and incoming.is_page(result, asked.sent, after, limit)
  } else {
    fails Refusal.missing
  }

  @sent_by(id.sender.other()).received_by(@frame(id).sent, after, limit)
}

// The reenactment starts with the first frame from either side.
fn State.has_started(self) -> Bool {
  @from_ground.frames.size() > 0 or @from_spacecraft.frames.size() > 0
}

// ## Changing

pub fn State.advance(edit self, to: Time) {
  claim succeeds == (to >= old @clock)
  claim if succeeds { @clock == to }

  if to < @clock { fail Refusal.past }
  @clock = to
}

pub fn State.load(edit self, take timeline: Timeline) {
  claim succeeds == (old @from_ground.count() == 0 and old @from_spacecraft.count() == 0)
  claim if succeeds { @loaded() is some(loaded) and loaded == old timeline }
  claim @clock == old @clock

  if @has_started() { fail Refusal.started }
  @timelines.put(timeline_key, Frozen.of(timeline))
}

// `now` is the time as the sender last heard it. If the board has moved the clock since, the frame
// is refused. Otherwise it would be credited with arrivals that its sender hadn't been shown.
//
// `named` is the number that the sender wants it to have. It's checked first, so that a repeat
// learns that the frame was taken even if the clock has moved or the quota has run out since.
pub fn State.send(edit self, sender: Side, now: Time, payload: Payload, named: Int? = none) -> Int {
  claim if succeeds { now == @clock }

  // A frame is refused only for README.md's reasons. Any other is saved, as it really fares.
  spec before = (old self).sent_by(sender)
  spec quota = Quota { frames: 200_000, bytes: 128 * 1_024 * 1_024 }
  claim match (old self).loaded() {
    _ if named is some(number) and 1 <= number <= before.count() => {
      if before.frame_matches(number, now, payload) {
        fails Refusal.taken
      } else {
        fails Refusal.clash
      }
    }
    _ if named is some(number) and number != before.count() + 1 => fails Refusal.order
    none => fails Refusal.unloaded
    some(_) if now != @clock => fails Refusal.stale
    some(_) if not before.has_room(payload.size, quota) => fails Refusal.full
    some(timeline) if not before.has_time(timeline, sender, now, payload.size) =>
      fails Refusal.range
    some(timeline) => succeeds
      and result == @sent_by(sender).count()
      and @sent_by(sender).adds_one_frame(before, now, payload)
      and @sent_by(sender).is_timed_right(result, timeline, sender)
  }

  claim if fails { identical(self, old self) }
  claim @clock == old @clock
    and identical(@timelines, old @timelines)
    and identical(@sent_by(sender.other()), (old self).sent_by(sender.other()))

  if named is some(number) {
    match sender {
      :ground => @from_ground.check_next(number, now, payload)
      :spacecraft => @from_spacecraft.check_next(number, now, payload)
    }
  }

  timeline = @timeline()
  if now != @clock { fail Refusal.stale }
  match sender {
    :ground => @from_ground.send(timeline, sender, now, payload)
    :spacecraft => @from_spacecraft.send(timeline, sender, now, payload)
  }
}
