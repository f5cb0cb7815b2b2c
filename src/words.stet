// Reads the words of a request. Each number's range is checked here, where it comes in.
import ./refusal { Refusal }
import ./seconds { Time }

pub fn split(line: [u8]) -> List<Str> { (line.utf8() else fail Refusal.unknown).words().list() }

pub fn time(word: Str) -> Time { seconds.parse(word) else fail Refusal.bad }
