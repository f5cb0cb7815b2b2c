// What happens to one frame as it crosses the link.
import ./seconds { max_time, Time }
import ./side { Side }
import ./timeline { Span, Timeline }
import ./transmission { carries }

pub const max_frame_size = 65_536

pub type FrameSize = Int where 1 <= it <= max_frame_size

pub type Fate = delivered | lost_leaving | lost_arriving

// `leaving` is at the sender's antenna, and `arriving` is at the receiver's. A lost frame has the
// times that it would have had.
pub data Passage { leaving: Span, arriving: Span, fate: Fate }

// Whether the rest of a passage is what the timeline gives a frame that left when this one did.
pub spec fn Passage.follows(self, timeline: Timeline, sender: Side) -> Bool {
  first = Time.of(@leaving.first) else return false
  last = Time.of(@leaving.last) else return false
  is_out_leaving = timeline.antenna(sender).is_out_during(@leaving)
  is_out_arriving = timeline.antenna(sender.other()).is_out_during(@arriving)
  first < last
    and @arriving.first == timeline.travel.arrival(first)
    and @arriving.last == timeline.travel.arrival(last)
    and (@fate is :lost_leaving) == is_out_leaving
    and (@fate is :delivered) == not (is_out_leaving or is_out_arriving)
}

// Returns the passage of a frame whose first bit leaves at `start`, or none if the clock would run
// out before its last bit left.
pub fn cross(timeline: Timeline, sender: Side, start: Time, size: FrameSize) -> Passage? {
  claim never panics
  claim terminates

  // No frame leaves faster than the rates allow, or takes a microsecond longer than they need.
  spec rates = timeline.antenna(sender).rates
  claim (result is not none) == carries(rates, size, start, max_time)
  claim if result is some(passage) {
    every moment: Time {
      carries(rates, size, start, moment) == (moment >= passage.leaving.last)
    }
  }

  claim if result is some(passage) {
    passage.leaving.first == start
      and start < passage.leaving.last <= max_time
      and passage.arriving.first == timeline.travel.arrival(start)
      and passage.arriving.last == timeline.travel.arrival(passage.leaving.last)
  }

  claim if result is some(passage) {
    start < passage.arriving.last and passage.arriving.first <= passage.arriving.last
  }

  // Each antenna loses a frame by when the frame is at that antenna, and nothing else loses one.
  claim if result is some(passage) {
    (passage.fate is :lost_leaving) == timeline.antenna(sender).is_out_during(passage.leaving)
      and (passage.fate is :delivered)
        == not (timeline.antenna(sender).is_out_during(passage.leaving)
          or timeline.antenna(sender.other()).is_out_during(passage.arriving))
  }

  // No bit of a delivered frame went through an antenna that was out.
  claim if result is some(passage) and passage.fate is :delivered {
    every moment in start..=passage.leaving.last {
      not timeline.antenna(sender).is_out_at(moment)
        and not timeline.antenna(sender.other()).is_out_at(timeline.travel.arrival(moment))
    }
  }

  transmitter = timeline.antenna(sender)
  receiver = timeline.antenna(sender.other())
  last = try transmission.finish(transmitter, size, start)
  leaving = Span { first: start, last }
  arriving = Span { first: timeline.travel.arrival(start), last: timeline.travel.arrival(last) }
  prove every moment in start..=last {
    arriving.first <= timeline.travel.arrival(moment) <= arriving.last
  } by {
    timeline.travel.nothing_overtakes(start, moment)
    timeline.travel.nothing_overtakes(moment, last)
  }

  fate: Fate = if transmitter.outage_during(leaving) is not none {
    :lost_leaving
  } else if receiver.outage_during(arriving) is not none {
    :lost_arriving
  } else {
    :delivered
  }

  Passage { leaving, arriving, fate }
}
