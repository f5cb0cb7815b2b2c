// How a list is cut into pages, and how a frame is written in one. The caller decides what its
// reader may be told of each frame.
import ./channel { Frame, FrameId }
import ./link { FrameSize }
import ./seconds { Time }

pub const page_size = 1_000

pub table Stage | word: Str {
  queued        | "queued"
  in_flight     | "in-flight"
  received      | "received"
  lost_leaving  | "lost-leaving"
  lost_arriving | "lost-arriving"
  unknown       | "unknown"
}

// All that a frame's line says.
pub data Entry { id: FrameId, sent: Time, leaves: Int, arrives: Int, size: FrameSize, stage: Stage }

pub fn entry(id: FrameId, frame: Frame, stage: Stage) -> Entry {
  Entry {
    id,
    sent: frame.sent,
    leaves: frame.passage.leaving.first,
    arrives: frame.passage.arriving.last,
    size: frame.size,
    stage,
  }
}

pub fn Entry.line(self) -> Text {
  sent = seconds.format(@sent)
  leaves = seconds.format(@leaves)
  arrives = seconds.format(@arrives)
  "{@id} sent={sent} leaves={leaves} arrives={arrives} bytes={@size} state={@stage.word}"
}

// A list's first line. `count` is more than a page if the list goes on.
pub fn heading(count: Size) -> Text {
  if count > page_size { "OK {page_size} more" } else { "OK {count}" }
}

// `entries` has one more than a page if the list goes on.
pub fn page(entries: [Entry]) -> Text {
  var reply = heading(entries.size)
  for each in entries.first_items(page_size) { reply.add("\n{each.line()}") }
  reply
}
