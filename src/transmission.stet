// How long a frame takes to leave an antenna. Every part of it goes at the rate that's in force
// while that part leaves. Data is counted in millionths of a microbit, so that a microsecond
// carries a whole number of them, and only the frame's end is rounded.
import ./link { FrameSize }
import ./seconds { max_time, second, Time }
import ./timeline { Antenna, microbits_per_bit, Rate, rate_in }

const per_byte = 8 * microbits_per_bit * second

// All that the rates can carry from 0 until `time`, added up a microsecond at a time.
spec fn carried_by(rates: [Rate], time: Int) -> Int {
  if time <= 0 { 0 } else { carried_by(rates, time - 1) + rate_in(rates, time - 1) }
}

// Whether the rates from `start` until `end` carry all of a frame's bits.
pub spec fn carries(rates: [Rate], size: FrameSize, start: Int, end: Int) -> Bool {
  carried_by(rates, end) - carried_by(rates, start) >= size * 8 * 1_000_000_000_000
}

// Returns when a frame that starts at `start` has left, or none if the clock would run out first.
pub fn finish(antenna: Antenna, size: FrameSize, start: Time) -> Time? {
  claim never panics
  claim terminates
  claim if result is some(end) { start < end }
  claim every moment: Time {
    carries(antenna.rates, size, start, moment) == (result is some(end) and end <= moment)
  }

  spec rates = antenna.rates
  var at = start, unsent = size * per_byte
  while at < max_time {
    invariant start <= at and 0 < unsent <= size * per_byte

    // What's unsent is the frame, less all that the rates have carried so far.
    invariant unsent == size * per_byte - (carried_by(rates, at) - carried_by(rates, start))
    decreases max_time - at

    (rate, until) = antenna.rate_at(at)
    needed = unsent.ceil_div(rate.microbits_per_second)
    if needed <= until - at {
      proof steady(rates, at, at + needed, rate.microbits_per_second)
      proof never_falls(rates)
      return at + needed
    }

    proof steady(rates, at, until, rate.microbits_per_second)
    unsent -= rate.microbits_per_second * (until - at)
    at = until
  }

  none
}

// Returns the last moment at which a frame can start and have left by `end`, if there is one.
pub fn last_start(antenna: Antenna, size: FrameSize, end: Time) -> Time? {
  claim never panics
  claim terminates
  claim every moment: Time {
    carries(antenna.rates, size, moment, end) == (result is some(start) and moment <= start)
  }

  spec rates = antenna.rates
  var at = end, unsent = size * per_byte
  while at > 0 {
    invariant 0 < unsent <= size * per_byte
    invariant unsent == size * per_byte - (carried_by(rates, end) - carried_by(rates, at))
    decreases at

    (rate, _) = antenna.rate_at(at - 1)
    needed = unsent.ceil_div(rate.microbits_per_second)
    if needed <= at - rate.from {
      proof steady(rates, at - needed, at, rate.microbits_per_second)
      proof never_falls(rates)
      return at - needed
    }

    proof steady(rates, rate.from, at, rate.microbits_per_second)
    unsent -= rate.microbits_per_second * (at - rate.from)
    at = rate.from
  }

  none
}

pub proof fn sooner_carries_too(
  rates: [Rate],
  size: FrameSize,
  sooner: Time,
  later: Time,
  end: Int,
) {
  require sooner <= later, carries(rates, size, later, end)
  claim carries(rates, size, sooner, end)
}

proof fn steady(rates: [Rate], from: Int, until: Int, rate: Int) {
  require 0 <= from <= until, every moment in from..until { rate_in(rates, moment) == rate }
  claim carried_by(rates, until) - carried_by(rates, from) == rate * (until - from)

  if from < until { steady(rates, from, until - 1, rate) }
}

proof fn never_falls(rates: [Rate]) {
  claim every earlier: Time {
    every later: Time {
      if earlier <= later { carried_by(rates, earlier) <= carried_by(rates, later) }
    }
  }
}
