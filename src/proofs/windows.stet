// Why a window begins just where `opening` says.
part of deadline

// Whether no outage ends between the first bits of frames that start at these two moments.
spec fn no_outage_ends(timeline: Timeline, sender: Side, sooner: Time, later: Time) -> Bool {
  travel = timeline.travel
  (every outage in timeline.antenna(sender).outages { not (sooner < outage.until <= later) })
    and every outage in timeline.antenna(sender.other()).outages {
      not (travel.arrival(sooner) < outage.until <= travel.arrival(later))
    }
}

// Whether this is the first moment at which a frame's first bit comes after some outage.
spec fn is_recovery(timeline: Timeline, sender: Side, moment: Int) -> Bool {
  start = Time.of(moment) else return false
  before = Time.of(moment - 1) else return false
  (any outage in timeline.antenna(sender).outages { outage.until == start })
    or any outage in timeline.antenna(sender.other()).outages {
      timeline.travel.arrival(before) < outage.until <= timeline.travel.arrival(start)
    }
}

proof fn sooner_meets_too(
  timeline: Timeline,
  sender: Side,
  size: FrameSize,
  sooner: Time,
  later: Time,
  deadline: Time,
) {
  require sooner <= later, no_outage_ends(timeline, sender, sooner, later)
  require meets(timeline, sender, size, later, deadline)
  claim meets(timeline, sender, size, sooner, deadline)

  if link.cross(timeline, sender, later, size) is some(passage) {
    transmission.sooner_carries_too(
      timeline.antenna(sender).rates,
      size,
      sooner,
      later,
      passage.leaving.last,
    )
    if link.cross(timeline, sender, sooner, size) is some(other) {
      timeline.travel.nothing_overtakes(other.leaving.last, passage.leaving.last)
    }
  }
}

// A frame takes at least a microsecond, so it's caught even if the first bits skip the outage.
proof fn just_before_is_lost(
  timeline: Timeline,
  sender: Side,
  size: FrameSize,
  start: Time,
  deadline: Time,
) {
  require start > 0, is_recovery(timeline, sender, start)
  claim not meets(timeline, sender, size, start - 1, deadline)

  if link.cross(timeline, sender, start - 1, size) is some(passage) {
    timeline.travel.nothing_overtakes(start, passage.leaving.last)
  }
}
