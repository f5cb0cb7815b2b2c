// Reads a timeline as the board writes it, with one entry on each line, in any order.
import ./seconds
import ./side { Side }
import ./timeline { Antenna, MicrobitsPerSecond, Outage, Rate, Timeline }
import ./travel { Sample, Travel }

// What's wrong with a timeline, in words for the board.
pub data Flaw { reason: Text }

type Entry = travel(Sample) | rate(Side, Rate) | outage(Side, Outage)

pub fn parse(lines: [Text]) -> Timeline {
  var entries = List<Entry>()
  for index, line in lines {
    (content, _) = line.cut('#')
    if content.is_blank() { continue }
    entry = parse_entry(content) else fail Flaw { reason: "line {index + 1} isn't a valid entry" }
    entries.push(entry)
  }

  Timeline {
    travel: collect_travel(entries),
    ground: collect_antenna(entries, :ground),
    spacecraft: collect_antenna(entries, :spacecraft),
  }
}

fn parse_entry(line: Str) -> Entry? {
  match line.words().list()[..] {
    ["TRAVEL", at, travel] =>
      :travel(Sample { at: try seconds.parse(at), travel: try seconds.parse(travel) })
    ["RATE", side, from, rate] => :rate(try Side.from_name(side), Rate {
      from: try seconds.parse(from),
      microbits_per_second: try MicrobitsPerSecond.of(try seconds.parse_millionths(rate)),
    })
    ["OUTAGE", side, first, last] => {
      (from, until) = (try seconds.parse(first), try seconds.parse(last))
      if from >= until { return none }
      :outage(try Side.from_name(side), Outage { from, until })
    }
    else => none
  }
}

fn collect_travel(entries: [Entry]) -> Travel {
  var samples = List<Sample>()
  for entry in entries {
    if entry is :travel(sample) { samples.push(sample) }
  }

  samples.sort_by(sample => sample.at)
  check_times("TRAVEL", samples.map(sample => sample.at))
  for i in 1..samples.size {
    if not samples[i - 1].precedes(samples[i]) {
      fail Flaw { reason: "TRAVEL at {seconds.format(samples[i].at)} overtakes an earlier signal" }
    }
  }

  Travel { samples }
}

fn collect_antenna(entries: [Entry], side: Side) -> Antenna {
  var rates = List<Rate>(), outages = List<Outage>()
  for entry in entries {
    match entry {
      :rate(owner, rate) => if owner == side { rates.push(rate) }
      :outage(owner, outage) => if owner == side { outages.push(outage) }
      :travel(_) => {}
    }
  }

  rates.sort_by(rate => rate.from)
  check_times("RATE {side.name}", rates.map(rate => rate.from))
  Antenna { rates, outages }
}

// Entries of one kind have to give exactly one value for every moment. The times are sorted.
fn check_times(kind: Str, times: [seconds.Time]) {
  if times.first() != 0 { fail Flaw { reason: "{kind} has no entry at 0" } }
  for i in 1..times.size {
    if times[i - 1] == times[i] {
      fail Flaw { reason: "{kind} has two entries at {seconds.format(times[i])}" }
    }
  }
}
