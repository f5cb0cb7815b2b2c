import ./samples { at, link_with }

test "a frame arrives after its time to transmit and its travel time" {
  expect cross(link_with(""), :ground, at("5"), 10) == Passage {
    leaving: Span { first: at("5"), last: at("15") },
    arriving: Span { first: at("105"), last: at("115") },
    fate: :delivered,
  }
}

test "a frame goes at its own side's rate, as that is while each part of it leaves" {
  timeline = link_with("RATE ground 10 80")
  expect cross(timeline, :ground, at("9.999999"), 10)?.leaving.last == at("11")
  expect cross(timeline, :ground, at("5"), 10)?.leaving.last == at("10.5")
  expect cross(timeline, :ground, at("10"), 10)?.leaving.last == at("11")
  expect cross(timeline, :spacecraft, at("10"), 10)?.leaving.last == at("20")
}

test "a frame's end is rounded up to a microsecond, and only once" {
  (rates, last) = each(
    ("RATE ground 1 3", "3.666667"),
    ("RATE ground 1 3\nRATE ground 1.000001 2\nRATE ground 1.000002 3", "3.666667"),
    ("RATE ground 1 1000000000000", "1.000001"),
  )
  expect cross(link_with(rates), :ground, at("1"), 1)?.leaving.last == at(last)
}

// The fate of a frame that takes ten seconds to send.
fn fate(outages: Str, sender: Side, start: Str) -> Fate? {
  cross(link_with(outages), sender, at(start), 10)?.fate
}

test "an outage loses outgoing frames by when they leave, and incoming ones by when they arrive" {
  side = each(Side.all)
  outage = "OUTAGE {side.name} 200 250"
  expect fate(outage, side, each("190", "220", "249.999999")) == :lost_leaving
  expect fate(outage, side, each("120", "189.999999", "250")) == :delivered
  expect fate(outage, side.other(), each("90", "120", "149.999999")) == :lost_arriving
  expect fate(outage, side.other(), each("89.999999", "150", "220")) == :delivered
}

test "an outage that is shorter than a frame loses it" {
  expect fate("OUTAGE ground 4 5", :ground, "0") == :lost_leaving
  expect fate("OUTAGE ground 104 105", :spacecraft, "0") == :lost_arriving
}

test "outages may overlap, in any order" {
  outages = "OUTAGE ground 50 60\nOUTAGE ground 20 90\nOUTAGE ground 30 40"
  expect fate(outages, :ground, "70") == :lost_leaving
}

test "a frame has to finish leaving before the clock runs out" {
  expect fate("", :ground, "999999990") == :delivered
  expect fate("", :ground, "999999990.000001") is none
}
