// The frames that one side has sent. They're numbered from 1, apart from the other side's, so that
// a number tells its sender nothing about frames that are still on their way to it.
part proofs/arrivals

import server/store
import ./link { FrameSize, Passage }
import ./refusal { Refusal }
import ./seconds { max_time, Time }
import ./side { Side }
import ./timeline { Timeline }
import ./transmission

pub data Quota { frames: Size, bytes: Size }

pub const quota = Quota { frames: 200_000, bytes: 128 << 20 }

pub type Payload = List<u8> where 1 <= it.size <= link.max_frame_size

// `sent` is when the sender handed it over. It may then have waited for the transmitter.
pub data Frame { sent: Time, size: FrameSize, passage: Passage }

pub data FrameId { sender: Side, number: Int }

pub FrameId is Shown {
  fn text(self) -> Text { "{@sender.name}-{@number}" }
}

data Contents { payload: Payload }

// Frames can share a microsecond, so each key is a time followed by the frame's number.
data FrameIndexes { sent: store.Index<(Int, Int)>, arrival: store.Index<(Int, Int)> }

FrameIndexes is store.Indexes<Int, Frame> {
  fn add_keys(edit self, number: Int, frame: Frame) {
    @sent.add((frame.sent, number))
    if frame.passage.fate is :delivered { @arrival.add((frame.passage.arriving.last, number)) }
  }
}

pub type Channel {
  pub readonly frames: store.Table<Int, Frame, store.InMemory, FrameIndexes> = store.Table(),
  pub readonly contents: store.Table<Int, Contents> = store.Table(),
  bytes_sent: Size = 0,
}

pub Channel is store.Tables

pub fn Channel.new() -> Channel { Channel {} }

// ## Sending

pub spec fn Channel.count(self) -> Size { @frames.size() }

// When a frame that's sent at `now` can start to leave, if it's behind the one with this number.
pub spec fn Channel.turn_after(self, number: Int, now: Time) -> Int {
  max(now, @frames.row(number)?.passage.leaving.last else now)
}

// Whether this frame is saved with the times and the fate that the timeline gives it, for its own
// side, its own payload's size and its own turn at the transmitter.
pub spec fn Channel.has_true_frame(self, number: Int, timeline: Timeline, sender: Side) -> Bool {
  number >= 1
    and @frames.row(number) is some(frame)
    and @contents.row(number)?.payload.size == frame.size
    and Time.of(@turn_after(number - 1, frame.sent)) is some(start)
    and link.cross(timeline, sender, start, frame.size) == frame.passage
}

// Whether every frame is true, apart from any that were already saved in `before` and weren't.
pub spec fn Channel.adds_only_true_frames(
  self,
  before: Channel,
  timeline: Timeline,
  sender: Side,
) -> Bool {
  every number: Int {
    if @frames.row(number) is not none
        and (before.frames.row(number) is none or before.has_true_frame(number, timeline, sender)) {
      @has_true_frame(number, timeline, sender)
    }
  }
}

pub spec fn Channel.has_room(self, size: FrameSize, limit: Quota) -> Bool {
  @count() < limit.frames and @bytes_sent + size <= limit.bytes
}

// Whether the next frame would finish leaving before the clock runs out.
pub spec fn Channel.has_time(
  self,
  timeline: Timeline,
  sender: Side,
  now: Time,
  size: FrameSize,
) -> Bool {
  start = Time.of(@turn_after(@count(), now)) else return false
  transmission.carries(timeline.antenna(sender).rates, size, start, max_time)
}

// Whether two channels have used as much of their quotas, and can next transmit at the same time.
pub spec fn Channel.has_same_load(self, other: Channel, now: Time) -> Bool {
  @count() == other.count()
    and @bytes_sent == other.bytes_sent
    and @turn_after(@count(), now) == other.turn_after(other.count(), now)
}

// Whether this channel is `before` with one more frame, which has this sending time and payload.
pub spec fn Channel.has_taken(self, before: Channel, now: Time, payload: Payload) -> Bool {
  number = before.count() + 1
  @count() == number
    and @frames.row(number)?.sent == now
    and @contents.row(number) is some(saved)
    and saved.payload == payload
    and @frames.differs_only_at(before.frames, number)
    and @contents.differs_only_at(before.contents, number)
    and @bytes_sent == before.bytes_sent + payload.size
}

// Whether the frame with this number has this sending time and payload.
pub spec fn Channel.has_frame(self, number: Int, sent: Time, payload: Payload) -> Bool {
  @frames.row(number)?.sent == sent and @contents.row(number)?.payload == payload
}

// Fails unless the next frame would get this number. A side's clients share its numbers, so the
// frame that already has one may not be the one that's being sent.
pub fn Channel.check_next(self, number: Int, now: Time, payload: Payload) {
  if 1 <= number <= @frames.size() {
    is_repeat = @frame_at(number).sent == now and @payload(number) == payload
    fail if is_repeat { Refusal.taken } else { Refusal.clash }
  }

  if number != @frames.size() + 1 { fail Refusal.order }
}

// Queues a frame behind those that haven't finished leaving, and returns its number.
pub fn Channel.send(
  edit self,
  timeline: Timeline,
  sender: Side,
  now: Time,
  payload: Payload,
  limit: Quota = quota,
) -> Int {
  claim if not (old self).has_room(payload.size, limit) {
    fails Refusal.full
  } else if not (old self).has_time(timeline, sender, now, payload.size) {
    fails Refusal.range
  } else {
    succeeds
      and result == @count()
      and @has_taken(old self, now, payload)
      and @has_true_frame(result, timeline, sender)
  }

  claim if fails { identical(self, old self) }

  count = @frames.size()
  if count >= limit.frames or payload.size > limit.bytes - @bytes_sent { fail Refusal.full }

  frame =
    queue_behind(@frames.get(count), timeline, sender, now, payload.size) else fail Refusal.range
  @frames.insert(count + 1, frame)
  @contents.insert(count + 1, Contents { payload })
  @bytes_sent += payload.size
  count + 1
}

// Returns the first `limit` frames that have a number above `after`, in order.
pub fn Channel.sent_after(self, after: Int, limit: Size) -> List<(Int, Frame)> {
  require after >= 0
  claim result.size == min(limit, max(@count() - after, 0))
  claim every i in 0..result.size {
    result[i].0 == after + 1 + i and @frames.row(after + 1 + i) == result[i].1
  }

  size = min(limit, max(@frames.size() - after, 0))
  List.filled_by(size, i => (after + 1 + i, @frame_at(after + 1 + i)))
}

pub fn Channel.frame_at(self, number: Int) -> Frame {
  @frames.get(number) else panic("frames are numbered with no gaps")
}

// A lost frame takes up the transmitter too, so that the queue doesn't show which ones were lost.
fn queue_behind(
  previous: Frame?,
  timeline: Timeline,
  sender: Side,
  now: Time,
  size: FrameSize,
) -> Frame? {
  claim if result is some(frame) { frame.sent == now and frame.keeps_to(timeline) }

  // A frame leaves as soon as the transmitter is free, and then fares as `cross` says.
  claim if result is some(frame) {
    Time.of(max(now, previous?.passage.leaving.last else now)) is some(start)
      and link.cross(timeline, sender, start, size) == frame.passage
  }

  start = try Time.of(max(now, previous?.passage.leaving.last else now))
  passage = try link.cross(timeline, sender, start, size)
  proof timeline.travel.nothing_overtakes(now, start)
  Frame { sent: now, size, passage }
}

// Whether the frame arrives after it's sent, and no sooner than the travel time at that moment.
pub fn Frame.keeps_to(self, timeline: Timeline) -> Bool {
  @passage.arriving.last > @sent and @passage.arriving.last >= timeline.travel.arrival(@sent)
}

// Whether every frame that was sent before `time` has left by `moment`.
pub spec fn Channel.is_clear_at(self, moment: Int, time: Int) -> Bool {
  every number: Int {
    if @frames.row(number) is some(frame) and frame.sent < time {
      frame.passage.leaving.last <= moment
    }
  }
}

// Returns when the transmitter finishes with the frames that were sent before `time`. If there are
// none, it's free from the start.
pub fn Channel.busy_until(self, time: Int) -> Int {
  claim if @is_in_order() { result >= 0 }
  claim if @is_in_order() { @is_clear_at(result, time) }
  claim if @is_in_order() {
    every sooner in 0..result { not @is_clear_at(sooner, time) }
  }

  newest = @frames.all_by(it => it.sent).before((time, 0)).reversed().limit(1).to_list()
  (_, frame) = newest.first() else return 0
  frame.passage.leaving.last
}

// Frames are numbered from 1 with no gaps, in the order that they were sent and leave.
pub spec fn Channel.is_in_order(self) -> Bool {
  (every number: Int {
    (@frames.row(number) is not none) == (1 <= number <= @count())
  })
    and every number: Int {
      every later: Int {
        if number <= later
            and @frames.row(number) is some(frame)
            and @frames.row(later) is some(next) {
          frame.sent <= next.sent and 0 <= frame.passage.leaving.last <= next.passage.leaving.last
        }
      }
    }
}

pub spec fn Channel.is_unused(self) -> Bool { @count() == 0 and @bytes_sent == 0 }

// What's true of a side's whole record, after any number of changes. It leaves out how long each
// frame took to leave, which an older relay worked out from the frame's starting rate alone.
pub spec fn Channel.is_valid(self, timeline: Timeline, sender: Side, clock: Time) -> Bool {
  @is_in_order() and @bytes_sent == @frames.sum(frame => frame.size) and every number: Int {
    if @frames.row(number) is some(frame) {
      frame.sent <= clock
        and @contents.row(number)?.payload.size == frame.size
        and frame.passage.leaving.first == @turn_after(number - 1, frame.sent)
        and frame.passage.follows(timeline, sender)
    }
  }
}

// Whether this has all the frames that `before` has, with their payloads, and any others were sent
// at `time` or later.
pub spec fn Channel.continues(self, before: Channel, time: Time) -> Bool {
  every number: Int {
    (@frames.row(number) == before.frames.row(number)
        and (before.frames.row(number) is none
          or @contents.row(number) == before.contents.row(number)))
      or (before.frames.row(number) is none
        and @frames.row(number) is some(frame)
        and frame.sent >= time)
  }
}

// No later frame changes how long the transmitter was busy at a time that the clock has reached.
pub proof fn Channel.stays_as_busy(self, before: Channel, clock: Time, time: Int) {
  require @is_in_order(), before.is_in_order(), @continues(before, clock), time <= clock
  claim @busy_until(time) == before.busy_until(time)
}

// ## Receiving

// A frame is known from the moment that its last bit arrives.
pub fn Frame.is_received_by(self, time: Time) -> Bool {
  @passage.fate is :delivered and @passage.arriving.last <= time
}

// A frame's place in the order of arrival. Those that arrive together go by their numbers.
pub spec fn place(number: Int, frame: Frame) -> (Int, Int) { (frame.passage.arriving.last, number) }

// The frame with this number, if the other side had received it by `time`.
pub spec fn Channel.received(self, number: Int, time: Time) -> Frame? {
  frame = try @frames.row(number)
  if frame.passage.fate is :delivered and frame.passage.arriving.last <= time {
    frame
  } else {
    none
  }
}

// A list starts at the beginning, or goes on from a frame that had been received.
pub spec fn Channel.can_resume(self, after: Int?, time: Time) -> Bool {
  last = after else return true
  @received(last, time) is not none
}

pub spec fn Channel.comes_after(self, after: Int?, number: Int, frame: Frame) -> Bool {
  last = after else return true
  @frames.row(last) is some(last_frame) and place(last, last_frame) < place(number, frame)
}

// Whether `page` is exactly the next `limit` frames that had been received by `time`, or all that
// there are. Each is there once and in order, and one is only left out if the page filled up first.
pub spec fn Channel.is_page(
  self,
  page: [(Int, Frame)],
  time: Time,
  after: Int?,
  limit: Size,
) -> Bool {
  page.size <= limit
    and every (number, frame) in page {
      @received(number, time) == frame and @comes_after(after, number, frame)
    }
    and every j in 0..page.size {
      every i in 0..j { place(page[i].0, page[i].1) < place(page[j].0, page[j].1) }
    }
    and every number: Int {
      if @received(number, time) is some(frame)
          and @comes_after(after, number, frame)
          and not page.map(row => row.0).has(number) {
        page.size == limit and every row in page { place(row.0, row.1) < place(number, frame) }
      }
    }
}

// Returns the first `limit` frames that the other side had received by `time`, in order of arrival.
// To go on from one of them, pass its number as `after`.
pub fn Channel.received_by(self, time: Time, after: Int?, limit: Size) -> List<(Int, Frame)> {
  claim if succeeds {
    every (number, frame) in result { @frames.row(number) == frame and frame.is_received_by(time) }
  }

  claim if @can_resume(after, time) {
    succeeds and @is_page(result, time, after, limit)
  } else {
    fails Refusal.missing
  }

  start = match after {
    some(number) => (@arrival_of(number, time), number + 1)
    none => (Int.min_value(), Int.min_value())
  }

  page = @walk_arrivals(start, time, limit)

  // The store's claims put an index's rows in order, but don't say that each comes only once.
  has_no_repeats = every i in 1..page.size { page[i - 1].0 != page[i].0 }
  if not has_no_repeats { panic("the index has each frame once") }
  page
}

// Returns the first `limit` frames that had been received by `time`, from the place `start` on.
fn Channel.walk_arrivals(self, start: (Int, Int), time: Time, limit: Size) -> List<(Int, Frame)> {
  claim result.size <= limit
  claim every (number, frame) in result {
    @is_due(number, start, time) and @frames.row(number) == frame
  } by {
    @walk_starts_there(start, time, limit)
    @walk_ends_there(start, time, limit)
  }

  claim every j in 0..result.size {
    every i in 0..j {
      place(result[i].0, result[i].1) <= place(result[j].0, result[j].1)
    }
  }

  claim every number: Int {
    if @is_due(number, start, time) and not result.map(row => row.0).has(number) {
      result.size == limit
    }
  } by {
    @walk_misses_none(start, time)
  }

  claim every number: Int {
    if @is_due(number, start, time)
        and @frames.row(number) is some(frame)
        and not result.map(row => row.0).has(number) {
      every (listed, listed_frame) in result { place(listed, listed_frame) < place(number, frame) }
    }
  } by {
    @walk_misses_none(start, time)
  }

  @frames
    .all_by(it => it.arrival)
    .from(start)
    .through((time, Int.max_value()))
    .limit(limit)
    .to_list()
}

spec fn Channel.is_due(self, number: Int, start: (Int, Int), time: Time) -> Bool {
  @frames.row(number) is some(frame)
    and frame.is_received_by(time)
    and start <= place(number, frame)
}

// A frame that's lost or in flight fails just as one that was never sent does, so that a station
// can't probe for it.
pub fn Channel.arrival_of(self, number: Int, time: Time) -> Int {
  frame = @frames.get(number) else fail Refusal.missing
  if not frame.is_received_by(time) { fail Refusal.missing }
  frame.passage.arriving.last
}

pub fn Channel.next_arrival(self, now: Time) -> Int? {
  upcoming = @frames.all_by(it => it.arrival).after((now, Int.max_value())).limit(1).values()
  upcoming.first()?.passage.arriving.last
}

pub fn Channel.payload(self, number: Int) -> Payload {
  (@contents.get(number) else panic("every frame is saved with its payload")).payload
}

pub spec fn Channel.has_text(self, number: Int, text: [u8]) -> Bool {
  @contents.row(number) is some(saved) and saved.payload.contains(text)
}
