// Timelines and times for the other tests.
import ./seconds { Time }
import ./timeline { Timeline }
import ./timeline_text

// A signal takes 100 seconds, and each byte takes a second to send.
pub const plain_link = "TRAVEL 0 100\nRATE ground 0 8\nRATE spacecraft 0 8"

// Returns the plain link, with more entries.
pub fn link_with(entries: Str) -> Timeline {
  lines = "{plain_link}\n{entries}".lines().map(line => "{line}")
  timeline_text.parse(lines) catch flaw { panic("the test's timeline is flawed: {flaw.reason}") }
}

pub fn at(time: Str) -> Time {
  seconds.parse(time) else panic("the test's time is malformed")
}
