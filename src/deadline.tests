import ./samples { at, link_with }

// The frame takes ten seconds to send on the plain link, and the deadline is at 500.
fn latest(entries: Str, sender: Side = :ground) -> Time? {
  latest_departure(link_with(entries), sender, 10, at("500"))
}

test "a frame has to allow for its time to transmit and its travel time" {
  expect latest("") == at("390")
  expect latest("TRAVEL 1000 350") == at("310")
  expect latest_departure(link_with(""), :ground, 10, at("110")) == 0
  expect latest_departure(link_with(""), :ground, 10, at(each("0", "109.999999"))) is none
}

test "a ground outage holds back a command by when it leaves, and telemetry by when it arrives" {
  expect latest("OUTAGE ground 350 450", :ground) == at("339.999999")
  expect latest("OUTAGE ground 350 450", :spacecraft) == at("390")
  expect latest("OUTAGE ground 450 550", :ground) == at("390")
  expect latest("OUTAGE ground 450 550", :spacecraft) == at("339.999999")
}

test "a gap between outages is used only if the frame fits in it" {
  expect latest("OUTAGE ground 200 300\nOUTAGE ground 310.000001 450") == at("300")
  expect latest("OUTAGE ground 200 300\nOUTAGE ground 310 450") == at("189.999999")
  expect latest("OUTAGE ground 0 300\nOUTAGE spacecraft 400 600") is none
}

test "a change of rate can make the last chance earlier or later" {
  expect latest("RATE ground 350 1") == at("346.25")
  expect latest("RATE ground 395 80") == at("399")
  expect latest("RATE ground 399.5 80") == at("394.5")
}

// The windows of the same frame from the ground, each written as its first and last moments.
fn runs(entries: Str, earliest: Str = "0") -> List<Text> {
  found = windows(link_with(entries), :ground, 10, at("500"), at(earliest))
  found.map(window => "{seconds.format(window.first)} {seconds.format(window.last)}")
}

test "outages at either end split a window, however they overlap and in whatever order" {
  expect runs("") == ["0 390"]
  expect runs("OUTAGE ground 200 300\nOUTAGE spacecraft 150 160")
    == ["0 39.999999", "60 189.999999", "300 390"]
  expect runs("OUTAGE ground 220 230\nOUTAGE ground 200 250\nOUTAGE spacecraft 340 400")
    == ["0 189.999999", "300 390"]
  expect runs("OUTAGE ground 0 300\nOUTAGE ground 310.000001 450") == ["300 300"]
  expect runs("OUTAGE ground 0 300\nOUTAGE ground 310 450").is_empty()
}

test "the first window begins no sooner than the earliest moment" {
  outage = "OUTAGE ground 200 300"
  expect runs(outage, "189.999999") == ["189.999999 189.999999", "300 390"]
  expect runs(outage, each("190", "300")) == ["300 390"]
  expect runs(outage, each("390.000001", "1000000000")).is_empty()
}

test "an outage splits a window even if no first bit arrives during it" {
  jump = "TRAVEL 50 100\nTRAVEL 50.000001 200"
  expect runs("{jump}\nOUTAGE spacecraft 170 180") == ["0 40", "50.000001 290"]
}
