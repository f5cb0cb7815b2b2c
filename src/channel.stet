// The frames that one side has sent. They're numbered from 1, apart from the other side's, so that
// a number tells its sender nothing about frames that are still on their way to it.
import server/store
import ./link { FrameSize, Passage }
import ./refusal { Refusal }
import ./seconds { Time }
import ./side { Side }
import ./timeline { Timeline }

pub data Quota { frames: Size, bytes: Size }

pub const quota = Quota { frames: 200_000, bytes: 128 << 20 }

pub type Payload = List<u8> where 1 <= it.size <= link.max_frame_size

// `sent` is when the sender handed it over. It may then have waited for the transmitter.
pub data Frame { sent: Time, size: FrameSize, passage: Passage }

data Contents { payload: Payload }

pub type Channel {
  pub readonly frames: store.Table<Int, Frame> = store.Table(),
  pub readonly contents: store.Table<Int, Contents> = store.Table(),
  bytes_sent: Size = 0,
}

pub Channel is store.Tables

pub fn Channel.new() -> Channel { Channel {} }

// Queues a frame behind those that haven't finished leaving, and returns its number.
pub fn Channel.send(
  edit self,
  timeline: Timeline,
  sender: Side,
  now: Time,
  payload: Payload,
  limit: Quota = quota,
) -> Int {
  count = @frames.size()
  if count >= limit.frames or payload.size > limit.bytes - @bytes_sent { fail Refusal.full }

  frame =
    queue_behind(@frames.get(count), timeline, sender, now, payload.size) else fail Refusal.range
  @frames.insert(count + 1, frame)
  @contents.insert(count + 1, Contents { payload })
  @bytes_sent += payload.size
  count + 1
}

// A lost frame takes up the transmitter too, so that the queue doesn't show which ones were lost.
fn queue_behind(
  previous: Frame?,
  timeline: Timeline,
  sender: Side,
  now: Time,
  size: FrameSize,
) -> Frame? {
  claim if result is some(frame) { frame.sent == now and frame.keeps_to(timeline) }

  // A frame leaves as soon as the transmitter is free, and then fares as `cross` says.
  claim if result is some(frame) {
    Time.of(max(now, previous?.passage.leaving.last else now)) is some(start)
      and link.cross(timeline, sender, start, size) == frame.passage
  }

  start = try Time.of(max(now, previous?.passage.leaving.last else now))
  passage = try link.cross(timeline, sender, start, size)
  proof timeline.travel.nothing_overtakes(now, start)
  Frame { sent: now, size, passage }
}

// Whether the frame arrives after it's sent, and no sooner than the travel time at that moment.
pub fn Frame.keeps_to(self, timeline: Timeline) -> Bool {
  @passage.arriving.last > @sent and @passage.arriving.last >= timeline.travel.arrival(@sent)
}
