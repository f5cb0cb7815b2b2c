// Proves that a station learns of the other only from frames that have arrived. It compares any two
// records that look alike from one side, and shows that the side is told the same in both. Nothing
// calls this code.
part proofs/pages

import ./channel { Channel, Frame, Payload, place }
import ./refusal { Refusal }
import ./seconds { Time }
import ./side { Side }
import ./state { State }
import ./view

// Two records look alike if they agree on the clock, on the side's own transmitter, and on what it
// has sent and received. They may differ in all else: the travel times, the outages, the other
// side's rates, its frames that are lost or in flight, and what became of this side's own.
spec fn look_alike(one: State, other: State, side: Side) -> Bool {
  one.clock == other.clock
    and one.loaded()?.antenna(side).rates == other.loaded()?.antenna(side).rates
    and one.sent_by(side).has_same_load(other.sent_by(side), one.clock)
    and were_given_the_same(one.sent_by(side), other.sent_by(side))
    and bring_the_same(one.sent_by(side.other()), other.sent_by(side.other()), one.clock)
}

// Whether each frame has the same number, sending time and payload in both.
spec fn were_given_the_same(one: Channel, other: Channel) -> Bool {
  every number: Int {
    one.frames.row(number)?.sent == other.frames.row(number)?.sent
      and one.contents.row(number) == other.contents.row(number)
  }
}

// Whether each frame that has arrived has the same number, time of arrival and payload in both.
spec fn bring_the_same(one: Channel, other: Channel, clock: Time) -> Bool {
  every number: Int {
    one.received(number, clock)?.passage.arriving.last
        == other.received(number, clock)?.passage.arriving.last
      and if one.received(number, clock) is not none {
        one.contents.row(number) == other.contents.row(number)
      }
  }
}

// For its list of its own frames, a side also knows the travel times, when its own antenna has been
// out so far, and when its frames leave. The records may still differ in its outages to come, in
// the other side's antenna and in all of that side's frames, and so in what becomes of this side's.
spec fn sent_alike(one: State, other: State, side: Side) -> Bool {
  (own, other_own) = (one.sent_by(side).frames, other.sent_by(side).frames)
  one.clock == other.clock
    and one.loaded()?.travel == other.loaded()?.travel
    and every moment in 0..=one.clock {
      one.loaded()?.antenna(side).is_out_at(moment)
        == other.loaded()?.antenna(side).is_out_at(moment)
    }
    and own.size() == other_own.size()
    and every number: Int {
      own.row(number)?.sent == other_own.row(number)?.sent
        and own.row(number)?.size == other_own.row(number)?.size
        and own.row(number)?.passage.leaving == other_own.row(number)?.passage.leaving
    }
}

// Rule 5 of NOTES.md. Two records with the same past look alike from either side, however their
// outages differ after the clock. So the proofs below show that it's told the same in both.
pub proof fn outages_to_come_are_unseen(one: State, other: State, side: Side) {
  require one.is_valid(), other.is_valid()
  require has_same_past(one, other, side), has_same_past(one, other, side.other())
  claim look_alike(one, other, side) and sent_alike(one, other, side)

  // What has arrived in either record has arrived in the other.
  prove every number: Int {
    one.sent_by(side.other()).received(number, one.clock)
      == other.sent_by(side.other()).received(number, one.clock)
  } by {
    arrives_in_both(one, other, side.other(), number)
    arrives_in_both(other, one, side.other(), number)
  }
}

// A frame that has arrived was only at either antenna in the past.
proof fn arrives_in_both(one: State, other: State, sender: Side, number: Int) {
  require one.is_valid(), other.is_valid()
  require has_same_past(one, other, sender), has_same_past(one, other, sender.other())
  claim if one.sent_by(sender).received(number, one.clock) is some(frame) {
    other.sent_by(sender).received(number, one.clock) == frame
  }

  if one.sent_by(sender).received(number, one.clock) is some(frame)
      and one.loaded() is some(timeline)
      and other.loaded() is some(other_timeline) {
    (leaving, arriving) = (frame.passage.leaving, frame.passage.arriving)
    timeline.travel.nothing_overtakes(leaving.first, leaving.last)
    timeline.antenna(sender).is_out_at_some_moment(leaving)
    other_timeline.antenna(sender).is_out_at_some_moment(leaving)
    timeline.antenna(sender.other()).is_out_at_some_moment(arriving)
    other_timeline.antenna(sender.other()).is_out_at_some_moment(arriving)
  }
}

// Whether a side has the same rates, has been out at the same moments and has sent the same frames.
// It says nothing of those frames' fates.
spec fn has_same_past(one: State, other: State, side: Side) -> Bool {
  (own, other_own) = (one.sent_by(side), other.sent_by(side))
  sent_alike(one, other, side)
    and one.loaded()?.antenna(side).rates == other.loaded()?.antenna(side).rates
    and own.has_same_load(other_own, one.clock)
    and were_given_the_same(own, other_own)
}

// A refusal could give a frame away too, so it's compared like any reply.
type Outcome<T> = replied(T) | refused(Refusal)

fn outcome<T>(ask: fn() -> T fails Refusal) -> Outcome<T> {
  :replied(ask() catch refusal { return :refused(refusal) })
}

pub fn welcome_is_the_same(one: State, other: State, side: Side, after: Int?) -> Bool
    fails nothing {
  claim if look_alike(one, other, side) { result }

  outcome(() => view.welcome(one, side, after)) == outcome(() => view.welcome(other, side, after))
}

pub fn batch_is_the_same(one: State, other: State, side: Side, time: Time, after: Int?) -> Bool
    fails nothing {
  claim if look_alike(one, other, side) { result }

  proof pages_agree(
    one.sent_by(side.other()),
    other.sent_by(side.other()),
    one.clock,
    time,
    after,
    view.frames_per_batch,
  )
  outcome(() => view.next_batch(one, side, time, after))
    == outcome(() => view.next_batch(other, side, time, after))
}

pub fn frame_line_is_the_same(one: State, other: State, side: Side, number: Int) -> Bool
    fails nothing {
  claim if look_alike(one, other, side) { result }

  outcome(() => view.frame_line(one, side, number))
    == outcome(() => view.frame_line(other, side, number))
}

pub fn own_frames_are_the_same(one: State, other: State, side: Side, after: Int?) -> Bool {
  claim if one.is_valid() and other.is_valid() and sent_alike(one, other, side) { result }

  view.own_frames(one, side, after) == view.own_frames(other, side, after)
}

// The records still look alike afterward, so no later request can tell them apart either.
pub fn send_is_the_same(
  edit one: State,
  edit other: State,
  side: Side,
  now: Time,
  payload: Payload,
  named: Int?,
) -> Bool fails nothing {
  claim if look_alike(old one, old other, side) { result and look_alike(one, other, side) }
  claim if look_alike(old one, old other, side) and sent_alike(old one, old other, side) {
    sent_alike(one, other, side)
  }

  outcome(() => view.send(edit one, side, now, payload, named))
    == outcome(() => view.send(edit other, side, now, payload, named))
}

// Whatever the other side sends, and whether or not it's taken, the record looks as it did.
pub fn send_is_unseen(edit state: State, side: Side, now: Time, payload: Payload, named: Int?)
    fails nothing {
  claim look_alike(old state, state, side)
  claim sent_alike(old state, state, side)

  _ = outcome(() => view.send(edit state, side.other(), now, payload, named))
}
