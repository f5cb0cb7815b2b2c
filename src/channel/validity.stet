// What makes a side's record valid. State.rules holds every change to these.
part of channel

// ## One frame

// Whether the frame arrives after it's sent, and no sooner than the travel time at that moment.
pub fn Frame.keeps_to(self, timeline: Timeline) -> Bool {
  @passage.arriving.last > @sent and @passage.arriving.last >= timeline.travel.arrival(@sent)
}

// Whether this frame is saved with the times and the fate that the timeline gives it, for its own
// side, its own payload's size and its own turn at the transmitter.
pub spec fn Channel.is_timed_right(self, number: Int, timeline: Timeline, sender: Side) -> Bool {
  number >= 1
    and @frames.row(number) is some(frame)
    and @contents.row(number)?.payload.size == frame.size
    and Time.of(@turn_after(number - 1, frame.sent)) is some(start)
    and link.cross(timeline, sender, start, frame.size) == frame.passage
}

// ## The whole channel

pub spec fn Channel.is_unused(self) -> Bool { @count() == 0 and @bytes_sent == 0 }

// Frames are numbered from 1 with no gaps, in the order that they were sent and leave.
pub spec fn Channel.is_in_order(self) -> Bool {
  (every number: Int {
    (@frames.row(number) is not none) == (1 <= number <= @count())
  })
    and every number: Int {
      every later: Int {
        if number <= later
            and @frames.row(number) is some(frame)
            and @frames.row(later) is some(next) {
          frame.sent <= next.sent and 0 <= frame.passage.leaving.last <= next.passage.leaving.last
        }
      }
    }
}

// What's true of a side's whole record, after any number of changes. It leaves out how long each
// frame took to leave, which an older relay worked out from the frame's starting rate alone.
pub spec fn Channel.is_valid(self, timeline: Timeline, sender: Side, clock: Time) -> Bool {
  @is_in_order() and @bytes_sent == @frames.sum(frame => frame.size) and every number: Int {
    if @frames.row(number) is some(frame) {
      frame.sent <= clock
        and @contents.row(number)?.payload.size == frame.size
        and frame.passage.leaving.first == @turn_after(number - 1, frame.sent)
        and frame.passage.follows(timeline, sender)
    }
  }
}

// ## A change

// Whether this has all the frames that `before` has, with their payloads, and any others were sent
// at `time` or later.
pub spec fn Channel.continues(self, before: Channel, time: Time) -> Bool {
  every number: Int {
    (@frames.row(number) == before.frames.row(number)
        and (before.frames.row(number) is none
          or @contents.row(number) == before.contents.row(number)))
      or (before.frames.row(number) is none
        and @frames.row(number) is some(frame)
        and frame.sent >= time)
  }
}

// Whether every frame is timed right, apart from any that `before` already had and that weren't.
pub spec fn Channel.times_new_frames_right(
  self,
  before: Channel,
  timeline: Timeline,
  sender: Side,
) -> Bool {
  every number: Int {
    if @frames.row(number) is not none
        and (before.frames.row(number) is none or before.is_timed_right(number, timeline, sender)) {
      @is_timed_right(number, timeline, sender)
    }
  }
}
