// Finds a side's frames by what their payloads contain.
import ./channel { Channel, Frame }

// Returns the first `limit` frames that contain `text` and have a number above `after`, in order.
pub fn containing(channel: Channel, text: [u8], after: Int, limit: Size) -> List<(Int, Frame)> {
  require after >= 0
  claim result.size <= limit
  claim every (number, frame) in result {
    number > after and channel.frames.row(number) == frame and channel.has_text(number, text)
  }

  claim every i in 1..result.size { result[i - 1].0 < result[i].0 }

  // A frame is only left out if the page has filled up with earlier ones.
  claim every number in after + 1..=channel.count() {
    if channel.has_text(number, text) and not result.any(row => row.0 == number) {
      result.size == limit and every row in result { row.0 < number }
    }
  }

  var found = List<(Int, Frame)>(), number = after
  while number < channel.frames.size() and found.size < limit {
    number += 1
    if channel.payload(number).contains(text) { found.push((number, frame_at(channel, number))) }
  }

  found
}

fn frame_at(channel: Channel, number: Int) -> Frame {
  channel.frames.get(number) else panic("frames are numbered with no gaps")
}
