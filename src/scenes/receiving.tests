// What a station is given, and what's kept from it.
import random
import server/scenarios { close }
import ../main { advance, ask, hear, load, redial, resume, send_at, with_relay }
import ../model
import ../samples { plain_link }
import ../side { Side }

with scenarios

// ## The feed

test "a frame is given to the other side when its last bit arrives, and only once" {
  with_relay(() => {
    (sender, receiver) = each(("ground", "spacecraft"), ("spacecraft", "ground"))
    expect load(plain_link) == "OK"
    send_at("0", sender, "a b%25%0a%ff")
    advance("105.999999")
    expect hear(receiver) == "CLOCK 105.999999"
    advance("106")
    expect hear(receiver) == "FRAME {sender}-1 106 a b%25%0a%ff\nCLOCK 106"
    advance("107")
    expect hear(receiver) == "CLOCK 107"
    expect not hear(sender).contains("FRAME")
  })
}

test "an outage loses frames in both directions, and neither side is told" {
  with_relay(() => {
    expect load("{plain_link}\nOUTAGE ground 200 250") == "OK"
    for time in ["120", "220"] {
      for side in ["ground", "spacecraft"] { send_at(time, side, "x") }
    }

    advance("999")
    expect hear("ground") == "FRAME spacecraft-2 321 x\nCLOCK 999"
    expect hear("spacecraft") == "FRAME ground-1 221 x\nCLOCK 999"
  })
}

test "a station that dials in again gets what it missed, and can't probe for anything else" {
  with_relay(() => {
    expect load("{plain_link}\nOUTAGE ground 110 120") == "OK"
    for time in ["0", "10", "20", "30"] { send_at(time, "spacecraft", "x") }
    advance("125")
    expect redial("ground")
      == "OK ground sent=0\nFRAME spacecraft-1 101 x\nFRAME spacecraft-3 121 x\nCLOCK 125"

    expect resume("resumed", "ground", "spacecraft-1")
      == "OK ground sent=0\nFRAME spacecraft-3 121 x\nCLOCK 125"
    expect resume("confused", "ground", "ground-1") == "ERR bad"

    // These are lost, in flight and never sent.
    for id in ["spacecraft-2", "spacecraft-4", "spacecraft-5"] {
      expect resume(id, "ground", id) == "ERR missing"
    }
  })
}

test "a station that stops reading holds up nobody, and misses nothing" {
  with_relay(() => {
    expect load("{plain_link}\nRATE spacecraft 1 8000000") == "OK"
    large = "x".repeat(50_000)
    for time in ["1", "2", "3"] { send_at(time, "spacecraft", large) }
    advance("200")
    send_at("201", "spacecraft", "still going")

    frames = hear("ground").lines().filter(line => line.starts_with("FRAME")).map(line => "{line}")
    expect frames == List.filled_by(3, i => "FRAME spacecraft-{i + 1} {101 + i}.05 {large}")
  })
}

// ## What a side can't tell

test "a station hears the same, whatever has been lost or is still on its way" {
  with_relay(() => {
    outage = each("", "OUTAGE spacecraft 200 300")
    expect load("{plain_link}\nOUTAGE ground 100 110\n{outage}") == "OK"
    unseen = each(0, 2)
    for time in ["0", "50"] {
      for _ in 0..unseen { send_at(time, "spacecraft", "x") }
    }

    advance("140")
    expect redial("ground") == "OK ground sent=0\nCLOCK 140"
    expect ask("ground", "SEND 140 ping") == "OK ground-1"
  })
}

// Returns all that a side hears in 300 seconds, while it sends and probes as `seed` says. The other
// side's first frames arrive. If there's a `secret`, it then sends others that are lost or are
// still in flight at the end, and an outage of its own loses some of this side's.
fn heard_despite_secret(side: Side, seed: u64, secret: u64?) -> List<Text> {
  (near, far) = (side.name, side.other().name)
  var heard = List<Text>(), rng = random.new(seed), hidden = random.new(secret else 0)
  with_relay(() => {
    far_outage: Text = if secret is none { "" } else { "OUTAGE {far} {50 + hidden.below(200)} 300" }
    expect load("{plain_link}\nOUTAGE {near} 150 290\n{far_outage}") == "OK"
    for time in 0..=300 by 25 {
      advance("{time}")
      if time < 50 {
        send_at("{time}", far, model.random_payload(edit rng))
      } else if secret is not none {
        for _ in 0..hidden.below(3) { send_at("{time}", far, model.random_payload(edit hidden)) }
      }

      heard.push(hear(near))
      heard.push(ask(near, "SEND {time + rng.below(4) / 3} {model.random_payload(edit rng)}"))
      heard.push(ask(near, "SENT"))
      heard.push(resume("probe", near, "{far}-{1 + rng.below(8)}"))
      close("probe")
    }

    heard.push(redial(near))
  })

  heard
}

test "a station hears the same in two worlds that differ in what hasn't reached it" (
  seed: u64,
  secret: u64,
) {
  side = each(Side.all)
  heard = heard_despite_secret(side, seed, none)
  expect heard[heard.size - 1].count("FRAME") == 2
  expect heard_despite_secret(side, seed, secret) == heard
}

// Returns all that both sides hear in 20 seconds, while they send more than can leave by then. Each
// has an outage, which may not have begun or ended by then.
fn heard_before_outages(later_outages: Str, seed: u64) -> List<Text> {
  var heard = List<Text>(), rng = random.new(seed)
  with_relay(() => {
    outages = Side.all.map(side => "OUTAGE {side.name} {16 + rng.below(9)} 25").join("\n")
    expect load("TRAVEL 0 3\nRATE ground 0 8\nRATE spacecraft 0 8\n{outages}\n{later_outages}")
      == "OK"
    for time in 0..=20 by 5 {
      advance("{time}")
      for side in ["ground", "spacecraft"] {
        sends =
          List.filled_by(1 + rng.below(5), _ => "SEND {time} {model.random_payload(edit rng)}")
        heard.push(ask(side, "{sends.join("\n")}\nSENT"))
      }
    }

    for side in ["ground", "spacecraft"] { heard.push(redial(side)) }
  })

  heard
}

test "both stations hear the same, whatever outages are still to come" (seed: u64, secret: u64) {
  var hidden = random.new(secret)
  later_outages = Side.all.map(side => {
    from = 20 + hidden.below(2) * hidden.below(15)
    "OUTAGE {side.name} {from}.000001 {from + 1 + hidden.below(15)}"
  })

  expect heard_before_outages(later_outages.join("\n"), seed) == heard_before_outages("", seed)
}
