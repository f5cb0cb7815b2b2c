// Reads and writes the words of the protocol. Each number's range is checked here, where it comes
// in.
import ./channel { FrameId, Payload }
import ./link { FrameSize }
import ./refusal { Refusal }
import ./seconds { Time }
import ./side { Side }

// The limit on any line but a SEND.
pub const max_line_size = 1_024

pub fn split(line: [u8]) -> List<Str> { (line.utf8() else fail Refusal.unknown).words().list() }

pub fn time(word: Str) -> Time { seconds.parse(word) else fail Refusal.bad }

pub fn frame_size(word: Str) -> FrameSize {
  FrameSize.of(word.parse_digits(10) else fail Refusal.bad) else fail Refusal.bad
}

pub fn side(word: Str) -> Side { Side.from_name(word) else fail Refusal.bad }

pub fn frame_id(word: Str) -> FrameId {
  (sender, number) = word.cut('-')
  FrameId { sender: side(sender), number: number?.parse_digits(10) else fail Refusal.bad }
}

// Reads an id that has to be one of `sender`'s.
pub fn frame_number(word: Str, sender: Side) -> Int {
  id = frame_id(word)
  if id.sender != sender { fail Refusal.bad }
  id.number
}

// Returns a request's optional last word. `rest` is all that follows the words that it has to have.
pub fn optional(rest: [Str]) -> Str? {
  if rest.size > 1 { fail Refusal.unknown }
  rest.first()
}

// Reads the optional id of the frame from `sender` to go on after.
pub fn cursor(word: Str?, sender: Side) -> Int? { frame_number(try word, sender) }

// Any byte may be written as %XX. A percent sign or a line ending has to be.
pub fn payload(escaped: [u8]) -> Payload {
  Payload.of(escaped.percent_decode() else fail Refusal.bad) else fail Refusal.bad
}

pub fn escape(bytes: [u8]) -> Text {
  var text = ""
  for byte in bytes {
    if byte is ' '..='~' and byte != '%' { text.push(byte) } else { text.add("%{byte.hex(2)}") }
  }

  text
}
