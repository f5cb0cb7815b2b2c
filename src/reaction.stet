// Whether a frame's receiver could have replied in time.
import ./channel { Frame }
import ./deadline { meets }
import ./link { FrameSize }
import ./seconds { Time }
import ./side { Side }
import ./timeline { Timeline }

// `known` is when the frame arrives. A reply can leave from `earliest`, which is later if the
// transmitter is still busy then. To meet the deadline, it has to leave by `latest`.
pub data Window { known: Int, earliest: Int, latest: Time }

pub type Verdict =
  | in_time(Window)
  | too_late(Window)
  | unreachable  // No reply could meet the deadline, whenever it left.
  | lost         // The frame never arrives, so there's nothing to reply to.

// `busy_until` is when the replier finishes transmitting what it sent before `frame` arrived.
pub fn judge(
  timeline: Timeline,
  frame: Frame,
  replier: Side,
  busy_until: Int,
  size: FrameSize,
  due: Time,
) -> Verdict {
  spec arrival = frame.passage.arriving.last
  claim (result is :lost) == (frame.passage.fate is not :delivered)
  claim if result is :in_time(window) | :too_late(window) {
    window.known == arrival
      and window.earliest == max(arrival, busy_until)
      and meets(timeline, replier, size, window.latest, due)
      and every later: Time {
        if later > window.latest { not meets(timeline, replier, size, later, due) }
      }
  }

  // Nobody is blamed for missing a chance that came before they could know or act.
  claim if result is :in_time(window) {
    frame.is_received_by(window.latest) and busy_until <= window.latest
  }

  // Nobody is excused who had a chance.
  claim if result is :too_late(_) | :unreachable {
    every start: Time {
      if start >= arrival and start >= busy_until { not meets(timeline, replier, size, start, due) }
    }
  }

  if frame.passage.fate is not :delivered { return :lost }

  latest = deadline.latest_departure(timeline, replier, size, due) else return :unreachable
  known = frame.passage.arriving.last
  window = Window { known, earliest: max(known, busy_until), latest }
  if window.earliest <= latest { :in_time(window) } else { :too_late(window) }
}
