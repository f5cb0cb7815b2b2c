// Finds the moments at which a frame can leave and still arrive by a deadline. They aren't one
// interval, since outages cut holes in them. So the search walks back from the deadline, and jumps
// over each obstacle that it meets.
part proofs/windows

import ./link { FrameSize }
import ./seconds { max_time, Time }
import ./side { Side }
import ./timeline { Span, Timeline }
import ./transmission

// Whether a frame that leaves at `start` gets through, with its last bit in by the deadline.
pub spec fn meets(
  timeline: Timeline,
  sender: Side,
  size: FrameSize,
  start: Time,
  deadline: Time,
) -> Bool {
  link.cross(timeline, sender, start, size) is some(passage)
    and passage.fate is :delivered
    and passage.arriving.last <= deadline
}

pub fn latest_departure(
  timeline: Timeline,
  sender: Side,
  size: FrameSize,
  deadline: Time,
) -> Time? {
  claim terminates
  claim if result is some(latest) { meets(timeline, sender, size, latest, deadline) }
  claim every later: Time {
    if later > (result else -1) { not meets(timeline, sender, size, later, deadline) }
  }

  latest_up_to(timeline, sender, size, deadline, bound: deadline)
}

// An unbroken run of moments at which a frame can start to leave, including both ends.
pub data Window { first: Time, last: Time }

pub spec fn covers(list: [Window], moment: Int) -> Bool {
  any window in list { window.first <= moment <= window.last }
}

// Whether these are in order, with a gap after each, so that each is a whole run.
pub spec fn are_apart(list: [Window]) -> Bool {
  (every window in list { window.first <= window.last })
    and every i in 1..list.size { list[i - 1].last + 1 < list[i].first }
}

// Returns all the moments from `earliest` on at which a frame can leave and meet the deadline.
pub fn windows(
  timeline: Timeline,
  sender: Side,
  size: FrameSize,
  deadline: Time,
  earliest: Int,
) -> List<Window> {
  claim terminates
  claim are_apart(result)
  claim every start: Time {
    covers(result, start) == (start >= earliest and meets(timeline, sender, size, start, deadline))
  }

  var found = List<Window>(), bound: Int = deadline
  while bound >= max(earliest, 0) {
    invariant every window in found { bound < window.first <= window.last }
    invariant every i in 1..found.size { found[i].last + 1 < found[i - 1].first }

    // All that's after `bound` has been found, and no window runs on through `bound`.
    invariant every start: Time {
      covers(found, start)
        == (start > bound and start >= earliest and meets(timeline, sender, size, start, deadline))
    }

    invariant if found.size > 0 and bound >= max(earliest, 0) {
      not meets(timeline, sender, size, bound, deadline)
    }

    decreases bound

    last = latest_up_to(timeline, sender, size, deadline, bound) else break
    if last < earliest { break }
    opens = opening(timeline, sender, last)
    prove every start: Time {
      if opens <= start <= last { meets(timeline, sender, size, start, deadline) }
    } by {
      if opens <= start <= last {
        sooner_meets_too(timeline, sender, size, start, last, deadline)
      }
    }

    proof if opens > 0 { just_before_is_lost(timeline, sender, size, opens, deadline) }
    first = max(earliest, opens)
    found.push(Window { first, last })
    bound = first - 1
  }

  found.reversed()
}

// Returns where the window that has `start` in it begins. Leaving sooner never makes a frame late,
// so that's just after the last outage that the frame's first bit could have met.
fn opening(timeline: Timeline, sender: Side, start: Time) -> Int {
  claim terminates
  claim 0 <= result <= start
  claim every moment: Time {
    if result <= moment <= start { no_outage_ends(timeline, sender, moment, start) }
  } by {
    if result <= moment <= start { timeline.travel.nothing_overtakes(moment, start) }
  }

  claim if result > 0 { is_recovery(timeline, sender, result) }

  travel = timeline.travel
  sender_is_back = timeline.antenna(sender).last_recovery(start)
  receiver_is_back = timeline.antenna(sender.other()).last_recovery(travel.arrival(start))
  max(sender_is_back, travel.last_departure(receiver_is_back - 1) + 1)
}

fn latest_up_to(
  timeline: Timeline,
  sender: Side,
  size: FrameSize,
  deadline: Time,
  bound: Time,
) -> Time? {
  claim terminates
  claim if result is some(latest) {
    latest <= bound and meets(timeline, sender, size, latest, deadline)
  }

  claim every later: Time {
    if (result else -1) < later <= bound { not meets(timeline, sender, size, later, deadline) }
  }

  antenna = timeline.antenna(sender)
  var start = bound
  loop {
    invariant every later: Time {
      if start < later <= bound { not meets(timeline, sender, size, later, deadline) }
    }

    decreases start

    end = transmission.finish(antenna, size, start) else max_time + 1
    cutoff = cutoff_for(timeline, sender, start, end, deadline) else return start
    start = try transmission.last_start(antenna, size, try Time.of(cutoff))
  }
}

// Returns none if a frame that leaves from `start` to `end` is in time. Otherwise an earlier frame
// meets the same obstacle, unless it has finished leaving by the moment that this returns.
fn cutoff_for(timeline: Timeline, sender: Side, start: Time, end: Int, deadline: Time) -> Int? {
  require start < end
  claim terminates
  claim (result is none) == is_clear(timeline, sender, start, end, deadline)
  claim if result is some(cutoff) {
    -1 <= cutoff < end and every first: Time {
      every last: Time {
        if first <= start and cutoff < last {
          not is_clear(timeline, sender, first, last, deadline)
        }
      }
    }
  }

  if end > deadline { return deadline }

  travel = timeline.travel
  arriving = Span { first: travel.arrival(start), last: travel.arrival(end) }
  if arriving.last > deadline { return travel.last_departure(deadline) }

  if timeline.antenna(sender).outage_during(Span { first: start, last: end }) is some(outage) {
    return outage.from - 1
  }

  outage = try timeline.antenna(sender.other()).outage_during(arriving)
  prove every first: Time {
    if first <= start { travel.arrival(first) <= arriving.first }
  } by {
    if first <= start { travel.nothing_overtakes(first, start) }
  }

  travel.last_departure(outage.from - 1)
}

spec fn is_clear(timeline: Timeline, sender: Side, first: Time, last: Int, deadline: Time) -> Bool {
  end = Time.of(last) else return false
  arriving = Span { first: timeline.travel.arrival(first), last: timeline.travel.arrival(end) }
  arriving.last <= deadline
    and not timeline.antenna(sender).is_out_during(Span { first, last: end })
    and not timeline.antenna(sender.other()).is_out_during(arriving)
}
