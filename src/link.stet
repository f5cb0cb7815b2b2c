// What happens to one frame as it crosses the link.
import ./seconds { max_time, second, Time }
import ./side { Side }
import ./timeline { BitsPerSecond, Rate, Span, Timeline }

pub const max_frame_size = 65_536

pub type FrameSize = Int where 1 <= it <= max_frame_size

pub type Fate = delivered | lost_leaving | lost_arriving

// `leaving` is at the sender's antenna, and `arriving` is at the receiver's. A lost frame has the
// times that it would have had.
pub data Passage { leaving: Span, arriving: Span, fate: Fate }

// The rate that's in force for the microsecond that begins at `moment`.
spec fn rate_in(rates: [Rate], moment: Int) -> Int {
  rates.last_where(rate => rate.from <= moment)?.bits_per_second else 0
}

// All that the rates can carry from 0 until `time`, a microsecond at a time, in millionths of a
// bit.
spec fn carried_by(rates: [Rate], time: Int) -> Int {
  if time <= 0 { 0 } else { carried_by(rates, time - 1) + rate_in(rates, time - 1) }
}

// Whether the rates from `start` until `end` carry all of a frame's bits.
pub spec fn carries(rates: [Rate], size: FrameSize, start: Int, end: Int) -> Bool {
  carried_by(rates, end) - carried_by(rates, start) >= size * 8 * second
}

// Returns how long a frame takes to transmit, rounded up so that the rate is never exceeded.
pub fn time_to_transmit(size: FrameSize, rate: BitsPerSecond) -> Time {
  claim result > 0
  claim (result - 1) * rate < size * 8 * second <= result * rate

  (size * 8 * second).ceil_div(rate)
}

// Returns the passage of a frame whose first bit leaves at `start`, or none if the clock would run
// out before its last bit left. The whole frame goes at the rate that's in force at `start`.
pub fn cross(timeline: Timeline, sender: Side, start: Time, size: FrameSize) -> Passage? {
  claim never panics
  claim terminates

  // No frame leaves faster than the rates allow, or takes a microsecond longer than they need.
  spec rates = timeline.antenna(sender).rates
  claim (result is not none) == carries(rates, size, start, max_time)
  claim if result is some(passage) {
    every moment: Time {
      carries(rates, size, start, moment) == (moment >= passage.leaving.last)
    }
  }

  spec rate = timeline.antenna(sender).rate_at(start).bits_per_second
  spec end = start + time_to_transmit(size, rate)
  claim (result is none) == (end > max_time)
  claim if result is some(passage) {
    passage.leaving == Span { first: start, last: end }
      and passage.arriving.first == timeline.travel.arrival(start)
      and passage.arriving.last == timeline.travel.arrival(end)
  }

  claim if result is some(passage) {
    start < passage.arriving.last and passage.arriving.first <= passage.arriving.last
  }

  // Each antenna loses a frame by when the frame is at that antenna, and nothing else loses one.
  claim if result is some(passage) {
    (passage.fate is :lost_leaving) == timeline.antenna(sender).is_out_during(passage.leaving)
      and (passage.fate is :delivered)
        == not (timeline.antenna(sender).is_out_during(passage.leaving)
          or timeline.antenna(sender.other()).is_out_during(passage.arriving))
  }

  // No bit of a delivered frame went through an antenna that was out.
  claim if result is some(passage) and passage.fate is :delivered {
    every moment in start..=end {
      not timeline.antenna(sender).is_out_at(moment)
        and not timeline.antenna(sender.other()).is_out_at(timeline.travel.arrival(moment))
    }
  }

  transmitter = timeline.antenna(sender)
  receiver = timeline.antenna(sender.other())
  last = try Time.of(start + time_to_transmit(size, transmitter.rate_at(start).bits_per_second))
  leaving = Span { first: start, last }
  arriving = Span { first: timeline.travel.arrival(start), last: timeline.travel.arrival(last) }
  prove every moment in start..=last {
    arriving.first <= timeline.travel.arrival(moment) <= arriving.last
  } by {
    timeline.travel.nothing_overtakes(start, moment)
    timeline.travel.nothing_overtakes(moment, last)
  }

  fate: Fate = if transmitter.outage_during(leaving) is not none {
    :lost_leaving
  } else if receiver.outage_during(arriving) is not none {
    :lost_arriving
  } else {
    :delivered
  }

  Passage { leaving, arriving, fate }
}
