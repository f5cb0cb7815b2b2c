// Loading a timeline, and how its rates decide a frame's times.
import server/scenarios
import ../main { advance, ask, described, hear, load, load_deep_space, send_at, with_relay }
import ../samples { plain_link }

with scenarios

// ## Loading

test "a flawed timeline is refused, and none of its lines is run as a command" {
  with_relay(() => {
    expect load("{plain_link}\nADVANCE 9") == "ERR timeline line 4 isn't a valid entry"
    expect load(plain_link) == "OK"
    expect ask("board", "ADVANCE 1") == "OK 1"
  })
}

test "a timeline may have 10,000 lines" {
  with_relay(() => {
    expect load(plain_link + "\n#".repeat(9_997)) == "OK"
    expect load(plain_link + "\n#".repeat(9_998)) == "ERR long"
  })
}

test "frames need a timeline, which is fixed from the first one on" {
  with_relay(() => {
    side = each("ground", "spacecraft")
    expect ask(side, "SEND 0 ping") == "ERR unloaded"
    expect load(plain_link) == "OK"
    expect load(plain_link) == "OK"
    expect ask(side, "SEND 0 ping") == "OK {side}-1"
    expect load(plain_link) == "ERR started"
  })
}

test "a rate has up to six decimal places, and is above 0 and at most 1000000000000" {
  with_relay(() => {
    for rate in ["0", "0.000000", "0.0000001", "1000000000000.000001"] {
      expect load("TRAVEL 0 600\nRATE spacecraft 0 160\nRATE ground 0 {rate}")
        == "ERR timeline line 3 isn't a valid entry"
    }

    (rate, size, arrives) =
      each(("0.000001", 125, "1000000600"), ("1000000000000", 65_536, "600.000001"))
    load_deep_space("RATE ground 0 {rate}")
    send_at("0", "ground", "x".repeat(size))
    expect described("ground-1").contains(" arrives={arrives} ")
  })
}

// ## Rates that change

test "a frame speeds up when the rate rises, and the next one leaves sooner" {
  with_relay(() => {
    load_deep_space("RATE ground 0 8\nRATE ground 1000 2000")
    for payload in ["x".repeat(1_000), "safe mode"] { send_at("900", "ground", payload) }
    expect described("ground-1").contains(" leaves=900 arrives=1603.6 ")
    expect described("ground-2").contains(" leaves=1003.6 arrives=1603.636 ")
  })
}

test "the rates along the way decide whether a frame leaves before the clock runs out" {
  with_relay(() => {
    (rates, reply) = each(
      ("RATE ground 0 8\nRATE ground 999999999.5 7", "ERR range"),
      ("RATE ground 0 1\nRATE ground 999999999.5 15", "OK ground-1"),
    )
    load_deep_space(rates)
    advance("999999999")
    _ = hear("ground")
    expect ask("ground", "SEND 999999999 x") == reply
  })
}

test "a frame is rounded up only once, however often its rate changes" {
  with_relay(() => {
    load_deep_space("RATE ground 0 3\nRATE ground 1 0.5\nRATE ground 3 7")
    send_at("0", "ground", "x")
    expect described("ground-1").contains(" arrives=603.571429 ")
  })
}
