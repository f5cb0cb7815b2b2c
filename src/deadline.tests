import ./samples { at, link_with }

// The frame takes ten seconds to send on the plain link, and the deadline is at 500.
fn latest(entries: Str, sender: Side = :ground) -> Time? {
  latest_departure(link_with(entries), sender, 10, at("500"))
}

test "a frame has to allow for its time to transmit and its travel time" {
  expect latest("") == at("390")
  expect latest("TRAVEL 1000 350") == at("310")
  expect latest_departure(link_with(""), :ground, 10, at("110")) == 0
  expect latest_departure(link_with(""), :ground, 10, at(each("0", "109.999999"))) is none
}

test "a ground outage holds back a command by when it leaves, and telemetry by when it arrives" {
  expect latest("OUTAGE ground 350 450", :ground) == at("339.999999")
  expect latest("OUTAGE ground 350 450", :spacecraft) == at("390")
  expect latest("OUTAGE ground 450 550", :ground) == at("390")
  expect latest("OUTAGE ground 450 550", :spacecraft) == at("339.999999")
}

test "a gap between outages is used only if the frame fits in it" {
  expect latest("OUTAGE ground 200 300\nOUTAGE ground 310.000001 450") == at("300")
  expect latest("OUTAGE ground 200 300\nOUTAGE ground 310 450") == at("189.999999")
  expect latest("OUTAGE ground 0 300\nOUTAGE spacecraft 400 600") is none
}

test "a change of rate can make the last chance earlier or later" {
  expect latest("RATE ground 350 1") == at("346.25")
  expect latest("RATE ground 395 80") == at("399")
  expect latest("RATE ground 399.5 80") == at("394.5")
}
