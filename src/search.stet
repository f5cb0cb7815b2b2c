// Finds a side's frames by what their payloads contain.
part proofs/attempts

import ./channel { Channel, Frame, Payload }
import ./seconds { Time }

// Returns the first `limit` frames that contain `text` and come after the number `after`, in order.
pub fn containing(channel: Channel, text: [u8], after: Int?, limit: Size) -> List<(Int, Frame)> {
  require (after else 0) >= 0
  spec skipped = after else 0
  claim result.size <= limit
  claim every (number, frame) in result {
    number > skipped
      and channel.frames.row(number) == frame
      and channel.payload_contains(number, text)
  }

  claim every i in 1..result.size { result[i - 1].0 < result[i].0 }

  // A frame is only left out if the page has filled up with earlier ones.
  claim every number in skipped + 1..=channel.count() {
    if channel.payload_contains(number, text) and not result.any(row => row.0 == number) {
      result.size == limit and every row in result { row.0 < number }
    }
  }

  var found = List<(Int, Frame)>(), number = after else 0
  while number < channel.frames.size() and found.size < limit {
    number += 1
    if channel.payload(number).contains(text) { found.push((number, channel.frame_at(number))) }
  }

  found
}

// ## Attempts

// A message may be sent many times before it gets through, and a filter picks out those attempts.
// Each contains `text`, was sent at `from` or later but before `until`, and has a number above
// `after` if there is one.
pub data Filter { text: Payload, after: Int? = none, from: Int, until: Int }

pub data Attempt { number: Int, frame: Frame }

// `missed` counts the attempts before the first that isn't lost, or all of them if they all are.
pub data Attempts { first: Attempt?, first_delivered: Attempt?, missed: Size }

pub spec fn is_attempt(channel: Channel, filter: Filter, number: Int) -> Bool {
  channel.frames.row(number) is some(frame)
    and number > (filter.after else 0)
    and filter.from <= frame.sent < filter.until
    and channel.payload_contains(number, filter.text)
}

pub spec fn gets_through(channel: Channel, filter: Filter, number: Int) -> Bool {
  is_attempt(channel, filter, number) and channel.frames.row(number)?.passage.fate == :delivered
}

pub spec fn count_before(channel: Channel, filter: Filter, end: Int) -> Int {
  range_list(1, end).count(number => is_attempt(channel, filter, number))
}

// Whether these are the attempts that the record has.
pub spec fn Attempts.are_right(self, channel: Channel, filter: Filter) -> Bool {
  end = channel.count() + 1
  (if @first is some(it) {
    channel.frames.row(it.number) == it.frame and is_attempt(channel, filter, it.number)
  })
    and (if @first_delivered is some(it) {
      channel.frames.row(it.number) == it.frame and gets_through(channel, filter, it.number)
    })
    and (every number in 1..(@first?.number else end) { not is_attempt(channel, filter, number) })
    and (every number in 1..(@first_delivered?.number else end) {
      not gets_through(channel, filter, number)
    })
    and @missed == count_before(channel, filter, @first_delivered?.number else end)
}

pub fn attempts(channel: Channel, filter: Filter) -> Attempts {
  claim result.are_right(channel, filter)

  // `after` may be any id, even one that was never sent.
  skipped = (filter.after else 0).clamp(0, channel.frames.size())
  var first: Attempt? = none, missed: Size = 0
  for number in skipped + 1..channel.frames.size() + 1 {
    invariant missed == count_before(channel, filter, number)

    // The search ends at the first attempt that gets through.
    invariant every earlier in 1..number { not gets_through(channel, filter, earlier) }
    invariant every earlier in 1..(first?.number else number) {
      not is_attempt(channel, filter, earlier)
    }

    invariant if first is some(it) {
      channel.frames.row(it.number) == it.frame and is_attempt(channel, filter, it.number)
    }

    frame = channel.frame_at(number)
    if not (filter.from <= frame.sent < filter.until) { continue }
    if not channel.payload(number).contains(filter.text) { continue }

    attempt = Attempt { number, frame }
    if first is none { first = attempt }
    if frame.passage.fate is :delivered {
      return Attempts { first, first_delivered: attempt, missed }
    }

    missed += 1
  }

  Attempts { first, first_delivered: none, missed }
}
