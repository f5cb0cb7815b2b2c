fn parse_text(text: Str) -> Timeline { parse(text.lines().map(line => "{line}")) }

const complete = "TRAVEL 0 600\nRATE ground 0 8\nRATE spacecraft 0 80\n"

test "entries may come in any order, among comments and blank lines" {
  timeline = parse_text("""
    # From the station's log.
    TRAVEL 100 500  # As fast a fall as there can be.
    RATE ground 50 7.8125

    OUTAGE spacecraft 3 4.5
    {complete}
    """)
  expect timeline.travel.samples.map(sample => sample.travel) == [600_000_000, 500_000_000]
  expect timeline.ground.rates.map(rate => rate.microbits_per_second) == [8_000_000, 7_812_500]
  expect timeline.ground.outages.is_empty()
  expect timeline.spacecraft == Antenna {
    rates: [Rate { from: 0, microbits_per_second: 80_000_000 }],
    outages: [Outage { from: 3_000_000, until: 4_500_000 }],
  }
}

fn flaw_in(text: Str) -> Text {
  _ = parse_text(text) catch flaw { return flaw.reason }
  "none"
}

test "a malformed entry is named by its line" {
  entry = each(
    "DELAY 0 1",
    "TRAVEL 5",
    "TRAVEL 5 -1",
    "RATE moon 5 8",
    "RATE ground 5 0",
    "RATE ground 5 .5",
    "RATE ground 5 8.",
    "RATE ground 5 -0.5",
    "RATE ground 5 1e3",
    "RATE ground 5 1000000000001",
    "RATE ground 5 99999999999999999999",
    "OUTAGE ground 5 5",
    "OUTAGE ground 6 5",
  )
  expect flaw_in("{complete}{entry}") == "line 4 isn't a valid entry"
}

test "a timeline has to give one travel time and one rate each way for every moment" {
  expect flaw_in("") == "TRAVEL has no entry at 0"
  expect flaw_in("TRAVEL 1 600") == "TRAVEL has no entry at 0"
  expect flaw_in("TRAVEL 0 600\nRATE ground 0 8") == "RATE spacecraft has no entry at 0"
  expect flaw_in("{complete}TRAVEL 0 601") == "TRAVEL has two entries at 0"
  expect flaw_in("{complete}RATE ground 0 9") == "RATE ground has two entries at 0"
  expect flaw_in("{complete}TRAVEL 100 499.999999") == "TRAVEL at 100 overtakes an earlier signal"
}
