// Reads the words of a request. Each number's range is checked here, where it comes in.
import ./channel { Payload }
import ./refusal { Refusal }
import ./seconds { Time }

pub fn split(line: [u8]) -> List<Str> { (line.utf8() else fail Refusal.unknown).words().list() }

pub fn time(word: Str) -> Time { seconds.parse(word) else fail Refusal.bad }

// Any byte may be written as %XX. A percent sign or a line ending has to be.
pub fn payload(escaped: [u8]) -> Payload {
  Payload.of(escaped.percent_decode() else fail Refusal.bad) else fail Refusal.bad
}
