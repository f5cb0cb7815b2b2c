// The conditions on the link during the incident.
import ./seconds { Time }
import ./side { Side }
import ./travel { Travel }

pub type BitsPerSecond = Int where it >= 1

// The rate at which an antenna transmits, from `from` until the next Rate.
pub data Rate { from: Time, bits_per_second: BitsPerSecond }

// An antenna is out at `from`, and works again at `until`.
pub data Outage { from: Time, until: Time } where from < until

// The outages are in no order, and may overlap.
pub data Antenna { rates: List<Rate>, outages: List<Outage> }
  where rates.size > 0
    and rates[0].from == 0
    and every i in 1..rates.size { rates[i - 1].from < rates[i].from }

pub data Timeline { travel: Travel, ground: Antenna, spacecraft: Antenna }

pub fn Timeline.antenna(self, side: Side) -> read Antenna {
  match side {
    :ground => @ground
    :spacecraft => @spacecraft
  }
}
