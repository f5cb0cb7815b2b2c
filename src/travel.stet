// How long a signal takes to cross the link, which is the same in both directions.
import ./seconds { max_time, Time }

// A signal that leaves at `at` travels for `travel`.
pub data Sample { at: Time, travel: Time }

pub fn Sample.arrival(self) -> Int { @at + @travel }

// Whether `next` may follow this sample. Its signal can't overtake this one's.
pub fn Sample.precedes(self, next: Sample) -> Bool {
  @at < next.at and @arrival() <= next.arrival()
}

// Travel time drifts in a straight line from each sample to the next, and is steady after the last.
pub data Travel { samples: List<Sample> }
  where samples.size > 0
    and samples[0].at == 0
    and every i in 1..samples.size { samples[i - 1].precedes(samples[i]) }

// Returns when a signal that leaves at `time` reaches the other side.
pub fn Travel.arrival(self, time: Time) -> Int {
  claim never panics
  claim terminates
  claim time <= result <= 2 * max_time
  claim every i in 1..@samples.size {
    if @samples[i - 1].at <= time < @samples[i].at {
      is_on_line(@samples[i - 1], @samples[i], time, result - time)
    }
  }

  claim if @samples.last() is some(last) and last.at <= time { result == time + last.travel }

  next = @samples.partition_point(sample => sample.at <= time)
  proof @samples_are_in_order(@samples.size)
  earlier = @samples[next - 1]
  later = @samples.get(next) else return time + earlier.travel
  arrival_between(earlier, later, time)
}

// Returns the last moment at which a signal can leave and arrive by `deadline`, or -1 if even the
// first is too late.
pub fn Travel.last_departure(self, deadline: Int) -> Int {
  claim terminates
  claim -1 <= result <= max_time
  claim every time: Time { (time <= result) == (@arrival(time) <= deadline) }

  var in_time = -1, too_late = max_time + 1
  while too_late - in_time > 1 {
    invariant in_time == -1 or @arrival(in_time) <= deadline
    invariant too_late > max_time or @arrival(too_late) > deadline
    decreases too_late - in_time

    middle = (in_time + too_late) / 2
    if @arrival(middle) <= deadline { in_time = middle } else { too_late = middle }
  }

  prove every time: Time { (time <= in_time) == (@arrival(time) <= deadline) } by {
    if time <= in_time {
      @nothing_overtakes(time, in_time)
    } else {
      @nothing_overtakes(too_late, time)
    }
  }

  in_time
}

// Rounds up, so that no signal is early.
fn arrival_between(earlier: Sample, later: Sample, time: Time) -> Int {
  require earlier.precedes(later), earlier.at <= time < later.at
  claim max(time, earlier.arrival()) <= result <= later.arrival()
  claim is_on_line(earlier, later, time, result - time)

  growth = later.arrival() - earlier.arrival()
  share = growth.mul_div(time - earlier.at, later.at - earlier.at, :ceiling) else never
  earlier.arrival() + share
}

// Whether `travel` is the height at `time` of the line through two samples, rounded up.
spec fn is_on_line(earlier: Sample, later: Sample, time: Int, travel: Int) -> Bool {
  span = later.at - earlier.at
  exact_times_span = earlier.travel * (later.at - time) + later.travel * (time - earlier.at)
  (travel - 1) * span < exact_times_span <= travel * span
}

// A signal that leaves later never arrives sooner.
pub proof fn Travel.nothing_overtakes(self, first: Time, second: Time) {
  require first <= second
  claim @arrival(first) <= @arrival(second)

  @samples_are_in_order(@samples.size)
}

proof fn Travel.samples_are_in_order(self, end: Int) {
  require end <= @samples.size
  claim every j in 0..end {
    every i in 0..j { @samples[i].precedes(@samples[j]) }
  }

  if end > 0 { @samples_are_in_order(end - 1) }
}
