// Proves rule 5 of NOTES.md, that a station learns of the other only from frames that have arrived.
// It takes any two records that agree on what a side may know, and shows that the side is told the
// same in both. Nothing calls this code.
part proofs/pages

import ./channel { Channel, Frame, Payload, place }
import ./refusal { Refusal }
import ./seconds { Time }
import ./side { Side }
import ./state { State }
import ./view

// ## What a side may know

// It knows what it has sent, which is each frame's number, sending time and payload. It also knows
// its own rates, how much of its quota is left, and when its transmitter is next free.
spec fn same_sends(one: State, other: State, side: Side) -> Bool {
  (own, other_own) = (one.sent_by(side), other.sent_by(side))
  one.loaded()?.antenna(side).rates == other.loaded()?.antenna(side).rates
    and own.has_same_load(other_own, one.clock)
    and every number: Int {
      own.frames.row(number)?.sent == other_own.frames.row(number)?.sent
        and own.contents.row(number) == other_own.contents.row(number)
    }
}

// It knows the number, time of arrival and payload of each frame that has reached it by `time`.
// The channels are the other side's.
spec fn same_arrivals(one: Channel, other: Channel, time: Time) -> Bool {
  every number: Int {
    one.received(number, time)?.passage.arriving.last
        == other.received(number, time)?.passage.arriving.last
      and if one.received(number, time) is not none {
        one.contents.row(number) == other.contents.row(number)
      }
  }
}

// Those two and the clock are all that its welcome, its feed and the replies to its SEND may show.
// The records may differ in the travel times, the outages, the other side's rates, its frames that
// are lost or in flight, and what became of this side's own.
spec fn same_sends_and_arrivals(one: State, other: State, side: Side) -> Bool {
  one.clock == other.clock
    and same_sends(one, other, side)
    and same_arrivals(one.sent_by(side.other()), other.sent_by(side.other()), one.clock)
}

// SENT may show the side's timetable: the clock, the travel times, when its own antenna has been
// out so far, and each of its frames' size and times of sending and leaving. The records may differ
// in its outages to come, in the other side's antenna and in all of that side's frames, and so in
// what becomes of this side's.
spec fn same_timetable(one: State, other: State, side: Side) -> Bool {
  (own, other_own) = (one.sent_by(side).frames, other.sent_by(side).frames)
  one.clock == other.clock
    and one.loaded()?.travel == other.loaded()?.travel
    and every moment in 0..=one.clock {
      one.loaded()?.antenna(side).is_out_at(moment)
        == other.loaded()?.antenna(side).is_out_at(moment)
    }
    and own.size() == other_own.size()
    and every number: Int {
      own.row(number)?.sent == other_own.row(number)?.sent
        and own.row(number)?.size == other_own.row(number)?.size
        and own.row(number)?.passage.leaving == other_own.row(number)?.passage.leaving
    }
}

// ## What it's told

// A refusal could give a frame away too, so it's compared like any reply.
type Outcome<T> = replied(T) | refused(Refusal)

fn outcome<T>(ask: fn() -> T fails Refusal) -> Outcome<T> {
  :replied(ask() catch refusal { return :refused(refusal) })
}

pub fn welcome_is_the_same(one: State, other: State, side: Side, after: Int?) -> Bool
    fails nothing {
  claim if same_sends_and_arrivals(one, other, side) { result }

  outcome(() => view.welcome(one, side, after)) == outcome(() => view.welcome(other, side, after))
}

pub fn batch_is_the_same(one: State, other: State, side: Side, time: Time, after: Int?) -> Bool
    fails nothing {
  claim if same_sends_and_arrivals(one, other, side) { result }

  proof pages_agree(
    one.sent_by(side.other()),
    other.sent_by(side.other()),
    one.clock,
    time,
    after,
    view.frames_per_batch,
  )
  outcome(() => view.next_batch(one, side, time, after))
    == outcome(() => view.next_batch(other, side, time, after))
}

pub fn frame_line_is_the_same(one: State, other: State, side: Side, number: Int) -> Bool
    fails nothing {
  claim if same_sends_and_arrivals(one, other, side) { result }

  outcome(() => view.frame_line(one, side, number))
    == outcome(() => view.frame_line(other, side, number))
}

pub fn own_frames_are_the_same(one: State, other: State, side: Side, after: Int?) -> Bool {
  claim if one.is_valid() and other.is_valid() and same_timetable(one, other, side) { result }

  view.own_frames(one, side, after) == view.own_frames(other, side, after)
}

// The records still agree afterward, so no later request can tell them apart either.
pub fn send_is_the_same(
  edit one: State,
  edit other: State,
  side: Side,
  now: Time,
  payload: Payload,
  named: Int?,
) -> Bool fails nothing {
  claim if same_sends_and_arrivals(old one, old other, side) {
    result and same_sends_and_arrivals(one, other, side)
  }

  claim if same_sends_and_arrivals(old one, old other, side)
      and same_timetable(old one, old other, side) {
    same_timetable(one, other, side)
  }

  outcome(() => view.send(edit one, side, now, payload, named))
    == outcome(() => view.send(edit other, side, now, payload, named))
}

// Whatever the other side sends, and whether or not it's refused, this side knows just what it did.
pub fn send_is_unseen(edit state: State, side: Side, now: Time, payload: Payload, named: Int?)
    fails nothing {
  claim same_sends_and_arrivals(old state, state, side)
  claim same_timetable(old state, state, side)

  _ = outcome(() => view.send(edit state, side.other(), now, payload, named))
}

// ## Outages to come

// If each side has the same sends and timetable in two records, they have the same arrivals too,
// however their outages differ after the clock. So by the proofs above, a side is told the same.
pub proof fn outages_to_come_are_unseen(one: State, other: State, side: Side) {
  require one.is_valid(), other.is_valid()
  require every each: Side {
    same_sends(one, other, each) and same_timetable(one, other, each)
  }

  claim same_sends_and_arrivals(one, other, side) and same_timetable(one, other, side)

  // What has arrived in either record has arrived in the other.
  prove every number: Int {
    one.sent_by(side.other()).received(number, one.clock)
      == other.sent_by(side.other()).received(number, one.clock)
  } by {
    // The lemma goes one way, so it's used for each.
    arrives_in_both(one, other, side.other(), number)
    arrives_in_both(other, one, side.other(), number)
  }
}

// A frame that has arrived was only at either antenna in the past.
proof fn arrives_in_both(one: State, other: State, sender: Side, number: Int) {
  require one.is_valid(), other.is_valid()
  require every each: Side {
    same_sends(one, other, each) and same_timetable(one, other, each)
  }

  claim if one.sent_by(sender).received(number, one.clock) is some(frame) {
    other.sent_by(sender).received(number, one.clock) == frame
  }

  if one.sent_by(sender).received(number, one.clock) is some(frame)
      and one.loaded() is some(timeline)
      and other.loaded() is some(other_timeline) {
    (leaving, arriving) = (frame.passage.leaving, frame.passage.arriving)
    timeline.travel.nothing_overtakes(leaving.first, leaving.last)
    timeline.antenna(sender).is_out_at_some_moment(leaving)
    other_timeline.antenna(sender).is_out_at_some_moment(leaving)
    timeline.antenna(sender.other()).is_out_at_some_moment(arriving)
    other_timeline.antenna(sender.other()).is_out_at_some_moment(arriving)
  }
}
