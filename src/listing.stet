// How a list is cut into pages, and how a frame is written in one. The caller decides what its
// reader may be told of each frame.
import ./channel { Frame, FrameId }
import ./link { FrameSize }
import ./seconds { Time }

// ## Pages

const page_size = 1_000

pub data Page<T> { items: List<T>, has_more: Bool }

// Returns a list's first page. `first_items` returns as many as it's asked for, or all that there
// are, so asking for one too many shows whether the list goes on.
pub fn page<T, E>(first_items: fn(Size) -> List<T> fails E) -> Page<T> {
  var items = first_items(page_size + 1)
  has_more = items.size > page_size
  items.truncate(page_size)
  Page { items, has_more }
}

// `mark` goes at the end of the first line.
pub fn Page.reply(self, line: fn(T) -> Text, mark: Str = "") -> Text {
  var reply = "OK {@items.size}{if @has_more { " more" } else { "" }}{mark}"
  for item in @items { reply.add("\n{line(item)}") }
  reply
}

// ## Frames

pub table Stage | word: Str {
  queued        | "queued"
  in_flight     | "in-flight"
  received      | "received"
  lost_leaving  | "lost-leaving"
  lost_arriving | "lost-arriving"
  unknown       | "unknown"
}

// All that a frame's line says.
pub data Entry { id: FrameId, sent: Time, leaves: Int, arrives: Int, size: FrameSize, stage: Stage }

pub fn entry(id: FrameId, frame: Frame, stage: Stage) -> Entry {
  Entry {
    id,
    sent: frame.sent,
    leaves: frame.passage.leaving.first,
    arrives: frame.passage.arriving.last,
    size: frame.size,
    stage,
  }
}

pub fn Entry.line(self) -> Text {
  sent = seconds.format(@sent)
  leaves = seconds.format(@leaves)
  arrives = seconds.format(@arrives)
  "{@id} sent={sent} leaves={leaves} arrives={arrives} bytes={@size} state={@stage.word}"
}
