// The frames that one side has sent. They're numbered from 1, apart from the other side's, so that
// a number tells its sender nothing about frames that are still on their way to it.
part channel/arrivals, channel/queue, channel/validity, proofs/arrivals

import server/store
import ./link { FrameSize, Passage }
import ./refusal { Refusal }
import ./seconds { max_time, Time }
import ./side { Side }
import ./timeline { Timeline }
import ./transmission

pub type Payload = List<u8> where 1 <= it.size <= link.max_frame_size

// `sent` is when the sender handed it over. It may then have waited for the transmitter.
pub data Frame { sent: Time, size: FrameSize, passage: Passage }

pub data FrameId { sender: Side, number: Int }

pub FrameId is Shown {
  fn text(self) -> Text { "{@sender.name}-{@number}" }
}

data Contents { payload: Payload }

// Frames can share a microsecond, so each key is a time followed by the frame's number.
data FrameIndexes { sent: store.Index<(Int, Int)>, arrival: store.Index<(Int, Int)> }

FrameIndexes is store.Indexes<Int, Frame> {
  fn add_keys(edit self, number: Int, frame: Frame) {
    @sent.add((frame.sent, number))
    if frame.passage.fate is :delivered { @arrival.add((frame.passage.arriving.last, number)) }
  }
}

pub type Channel {
  pub readonly frames: store.Table<Int, Frame, store.InMemory, FrameIndexes> = store.Table(),
  pub readonly contents: store.Table<Int, Contents> = store.Table(),
  bytes_sent: Size = 0,
}

pub Channel is store.Tables

pub fn Channel.new() -> Channel { Channel {} }

// ## Reading by number

pub spec fn Channel.count(self) -> Size { @frames.size() }

pub fn Channel.frame_at(self, number: Int) -> Frame {
  @frames.get(number) else panic("frames are numbered with no gaps")
}

pub fn Channel.payload(self, number: Int) -> Payload {
  (@contents.get(number) else panic("every frame is saved with its payload")).payload
}

// Returns the first `limit` frames, in order. Like every list of frames, it goes on from the number
// `after` if there is one.
pub fn Channel.sent_after(self, after: Int?, limit: Size) -> List<(Int, Frame)> {
  require (after else 0) >= 0
  claim result.size == min(limit, max(@count() - (after else 0), 0))
  claim every i in 0..result.size {
    result[i].0 == (after else 0) + 1 + i and @frames.row(result[i].0) == result[i].1
  }

  // One walk is several times as fast as looking up each number.
  skipped = after else 0
  rows = @frames.all().after(skipped).limit(limit).to_list()
  has_no_gaps = rows.size == min(limit, max(@frames.size() - skipped, 0))
    and every i in 0..rows.size { rows[i].0 == skipped + 1 + i }
  if not has_no_gaps { panic("frames are numbered with no gaps") }
  rows
}

// Whether the frame with this number has this sending time and payload.
pub spec fn Channel.frame_matches(self, number: Int, sent: Time, payload: Payload) -> Bool {
  @frames.row(number)?.sent == sent and @contents.row(number)?.payload == payload
}

pub spec fn Channel.payload_contains(self, number: Int, text: [u8]) -> Bool {
  @contents.row(number) is some(saved) and saved.payload.contains(text)
}
