// Time on the reenactment's clock. It's kept in whole microseconds from the start of the timeline,
// and written in seconds, as in 757.25.

pub const second = 1_000_000
pub const max_time = 1_000_000_000 * second  // About 31 years.

// A moment or a length of time that a client may name.
pub type Time = Int where 0 <= it <= max_time

pub fn parse(word: Str) -> Time? { Time.of(try parse_millionths(word)) }

// Accepts up to six decimal places. Anything finer is refused, since rounding could move a moment
// across the edge of an outage. A rate is written in the same way.
pub fn parse_millionths(word: Str) -> Int? {
  (before_point, after_point) = word.cut('.')
  places = after_point else "0"
  if not (1 <= places.size <= 6) { return none }

  whole = try before_point.parse_digits(10)
  fraction = try places.pad_end(6, '0').parse_digits(10)
  (try whole.checked_mul(1_000_000)).checked_add(fraction)
}

pub fn format(micros: Int) -> Text {
  require micros >= 0

  (whole, fraction) = (micros / second, micros % second)
  if fraction == 0 { return "{whole}" }

  var text = "{whole}.{fraction.zero_pad(6)}"
  while text.ends_with("0") { _ = text.pop() }
  text
}
