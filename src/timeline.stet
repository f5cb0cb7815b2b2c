// The conditions on the link during the incident.
import server/store
import ./seconds { max_time, Time }
import ./side { Side }
import ./travel { Travel }

pub const microbits_per_bit = 1_000_000

const max_bits_per_second = 1_000_000_000_000

pub type MicrobitsPerSecond = Int where 1 <= it <= max_bits_per_second * microbits_per_bit

// The rate at which an antenna transmits, from `from` until the next Rate.
pub data Rate { from: Time, microbits_per_second: MicrobitsPerSecond }

pub Rate is store.Row {
  version = 2

  // The largest frame leaves within a microsecond at the limit, as it does at any rate above it.
  fn upgrade(take old: RateV1) -> Rate {
    bits_per_second = min(old.bits_per_second, max_bits_per_second)
    Rate { from: old.from, microbits_per_second: bits_per_second * microbits_per_bit }
  }
}

// A rate as older folders have it, which is a whole number with no limit.
data RateV1 { from: Time, bits_per_second: BitsPerSecond }
pub RateV1 is store.Row

type BitsPerSecond = Int where it >= 1

// An antenna is out at `from`, and works again at `until`.
pub data Outage { from: Time, until: Time } where from < until

// The moments from a frame's first bit to its last, including both.
pub data Span { first: Int, last: Int }

// The outages are in no order, and may overlap.
pub data Antenna { rates: List<Rate>, outages: List<Outage> }
  where rates.size > 0
    and rates[0].from == 0
    and every i in 1..rates.size { rates[i - 1].from < rates[i].from }

pub data Timeline { travel: Travel, ground: Antenna, spacecraft: Antenna }

pub fn Timeline.antenna(self, side: Side) -> read Antenna {
  claim result == if side is :ground { @ground } else { @spacecraft }

  match side {
    :ground => @ground
    :spacecraft => @spacecraft
  }
}

// The rate that's in force for the microsecond that begins at `moment`.
pub spec fn rate_in(rates: [Rate], moment: Int) -> Int {
  rates.last_where(rate => rate.from <= moment)?.microbits_per_second else 0
}

// Returns the rate that's in force at `time`, and the moment that it ends.
pub fn Antenna.rate_at(self, time: Time) -> (Rate, Time) {
  proved require time < max_time
  claim never panics
  claim terminates
  claim result.0.from <= time < result.1
  claim every moment in result.0.from..result.1 {
    rate_in(@rates, moment) == result.0.microbits_per_second
  }

  next = @rates.partition_point(rate => rate.from <= time)
  (@rates[next - 1], @rates.get(next)?.from else max_time)
}

pub spec fn Antenna.is_out_at(self, moment: Int) -> Bool {
  any outage in @outages { outage.from <= moment < outage.until }
}

pub spec fn Antenna.is_out_during(self, span: Span) -> Bool {
  any outage in @outages { outage.from <= span.last and span.first < outage.until }
}

pub proof fn Antenna.is_out_at_some_moment(self, span: Span) {
  require span.first <= span.last
  claim @is_out_during(span) == any moment in span.first..=span.last { @is_out_at(moment) }

  if @outage_during(span) is some(outage) { prove @is_out_at(max(outage.from, span.first)) }
}

// Returns an outage that covers some moment of the span. It's the one that began first, which lets
// a search for a clear span skip the rest.
pub fn Antenna.outage_during(self, span: Span) -> Outage? {
  claim never panics
  claim terminates
  claim (result is not none) == @is_out_during(span)
  claim if result is none {
    every moment in span.first..=span.last { not @is_out_at(moment) }
  }

  claim if result is some(outage) {
    @outages.has(outage) and outage.from <= span.last and span.first < outage.until
  }

  overlapping = @outages.filter(outage => outage.from <= span.last and span.first < outage.until)
  overlapping.min_by(outage => outage.from)
}

// Returns the last moment up to `time` at which an outage ends, or 0 if none has ended by then.
pub fn Antenna.last_recovery(self, time: Int) -> Time {
  claim never panics
  claim terminates
  claim result == 0 or any outage in @outages { outage.until == result and result <= time }
  claim every outage in @outages { outage.until <= result or outage.until > time }

  var last: Time = 0
  for outage in @outages {
    if outage.until <= time { last = max(last, outage.until) }
  }

  last
}
