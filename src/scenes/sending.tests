// When a frame is taken or refused, and how a station sends one again safely.
import random
import tasks
import server/scenarios { close, power_loss, start, wait, write_bytes }
import ../main {
  advance, ask, dial, hear, hello, load, load_deep_space, redial, restart, send_at, with_relay,
}
import ../samples { plain_link }

with scenarios

// ## Sending

test "a frame is refused if it's malformed, or names a time that isn't the clock's" {
  with_relay(() => {
    expect load(plain_link) == "OK"
    expect ask("board", "ADVANCE 5") == "OK 5"
    expect hear("ground") == "CLOCK 5"
    for time in ["0", "5.000001"] { expect ask("ground", "SEND {time} ping") == "ERR stale" }
    for arguments in ["5 ", "5 100%", "5 %zz", "now ping", "5 {"x".repeat(65_537)}"] {
      expect ask("ground", "SEND {arguments}") == "ERR bad"
    }

    expect ask("board", "ADVANCE 999999999") == "OK 999999999"
    expect hear("ground") == "CLOCK 999999999"
    expect ask("ground", "SEND 999999999 ab") == "ERR range"
    expect ask("ground", "SEND 999999999 a") == "OK ground-1"
  })
}

test "a frame is refused for its words first, then its id, then the timeline, and then its time" {
  with_relay(() => {
    expect ask("ground", "SEND ground-2 0 %zz") == "ERR bad"
    expect ask("ground", "SEND ground-2 0 x") == "ERR order"
    expect ask("ground", "SEND ground-1 5 x") == "ERR unloaded"

    load_deep_space("RATE ground 0 80")
    expect ask("ground", "SEND ground-2 5 x") == "ERR order"
    expect ask("ground", "SEND ground-1 5 x") == "ERR stale"
  })
}

test "consoles that send at once each get a different number" {
  with_relay(() => {
    expect load(plain_link) == "OK"
    for i in 0..3 { _ = dial("console-{i}", "ground") }
    replies = simulate(only: [], () => tasks.map_index(3, i => ask("console-{i}", "SEND 0 ping")))
    expect replies.sorted() == ["OK ground-1", "OK ground-2", "OK ground-3"]
  })
}

test "a frame that races the clock isn't credited with what the clock then brings" {
  with_relay(() => {
    expect load(plain_link) == "OK"
    send_at("0", "spacecraft", "fault")
    (heard, _) = simulate(
      only: [],
      () => tasks.all(() => ask("ground", "SEND 0 routine"), () => advance("200")),
    )

    if heard.contains("OK ground-1") {
      expect ask("board", "KNEW ground-1") == "OK 0"
      expect ask("board", "FRAME ground-1").starts_with("OK ground-1 sent=0 ")
    } else {
      expect heard.contains("ERR stale")
      expect ask("board", "KNEW ground-1") == "ERR missing"
    }
  })
}

// ## Naming an id

test "a frame that names an id gets that one, or is told why not" {
  with_relay(() => {
    (side, other) = each(("ground", "spacecraft"), ("spacecraft", "ground"))
    expect load(plain_link) == "OK"
    expect ask(side, "SEND {side}-1 0 a") == "OK {side}-1"
    expect ask(side, "SEND 0 b-9 0") == "OK {side}-2"
    expect ask(side, "SEND {side}-2 0 b-9 0") == "ERR taken"
    for payload in ["c", "a", "b-9", "b-9 0 ", "B-9 0"] {
      expect ask(side, "SEND {side}-2 0 {payload}") == "ERR clash"
    }

    for number in [0, 4, Int.max_value()] {
      expect ask(side, "SEND {side}-{number} 0 c") == "ERR order"
    }

    for id in ["{other}-3", "{side}-", "-3"] { expect ask(side, "SEND {id} 0 c") == "ERR bad" }

    // A repeat that's told `stale` can be sure that the frame isn't in the record.
    advance("999")
    expect hear(side) == "CLOCK 999"
    expect ask(side, "SEND {side}-1 0 a") == "ERR taken"
    expect ask(side, "SEND {side}-3 0 c") == "ERR stale"
    expect hear(other) == "FRAME {side}-1 101 a\nFRAME {side}-2 106 b-9 0\nCLOCK 999"
  })
}

test "a console that names another's id is told of the clash, and not that its frame was taken" {
  with_relay(() => {
    load_deep_space("RATE ground 0 80")
    _ = dial("console", "ground")
    expect ask("ground", "SEND ground-1 0 start slew") == "OK ground-1"
    expect ask("console", "SEND ground-1 0 safe mode") == "ERR clash"
    expect ask("console", "SEND ground-2 0 safe mode") == "OK ground-2"
    advance("10")

    restart()
    _ = redial("ground")
    expect ask("ground", "SEND ground-1 0 start%20slew") == "ERR taken"
    for rest in ["10 start slew", "0 start stop"] {
      expect ask("ground", "SEND ground-1 {rest}") == "ERR clash"
    }

    expect ask("ground", "SEND ground-4 10 x") == "ERR order"
    expect ask("board", "STATUS") == "OK clock=10 ground=2 spacecraft=0 next=601"
  })
}

// This runs many times, with the two in either order, and with a fault at each write in turn.
test "whatever fails, a frame that's sent twice at once is kept once if either is told so" {
  with_relay(() => {
    expect load(plain_link) == "OK"
    _ = dial("console", "ground")
    line = "SEND ground-1 0 burn"
    replies = simulate(() => tasks.map(["ground", "console"], name => ask(name, line)))
    expect replies.count(reply => reply == "OK ground-1") <= 1

    welcome = dial("ground again", "ground")
    is_promised = replies.any(reply => reply == "OK ground-1" or reply == "ERR taken")
    expect welcome == "OK ground sent=1\nCLOCK 0"
      or (welcome == "OK ground sent=0\nCLOCK 0" and not is_promised)
  })
}

// This runs many times, with the two in either order, and with a fault at each write in turn.
test "whatever fails, a console that's told OK or taken has its own frame in the record" {
  with_relay(() => {
    expect load(plain_link) == "OK"
    _ = dial("console", "ground")
    names = ["ground", "console"]
    replies = simulate(() => tasks.map(names, name => ask(name, "SEND ground-1 0 from {name}")))

    recorded = ask("board again", "{hello("board")}\nFRAME ground-1")
    for i, reply in replies {
      if reply == "OK ground-1" or reply == "ERR taken" {
        expect recorded.ends_with(" payload=from {names[i]}")
      }
    }
  })
}

// ## Sending again

// The lines that send the ground's first frames at time 0.
fn send_lines(payloads: [Text]) -> List<Text> {
  List.filled_by(payloads.size, i => "SEND ground-{i + 1} 0 {payloads[i]}")
}

fn sent_count(welcome: Str) -> Int {
  welcome.lines()[0].strip_prefix("OK ground sent=")?.to_int() else panic("the welcome has a count")
}

// Does what README.md says to do after no reply.
fn send_again(payloads: [Text]) {
  sent = sent_count(dial("ground again", "ground"))
  for line in send_lines(payloads)[sent..] { _ = ask("ground again", line) }
}

test "a frame that's sent again while the first is still being saved arrives once" {
  with_relay(() => {
    expect load(plain_link) == "OK"
    scenarios.set_disk_fault(:slow(3s))
    _ = write_bytes("ground", "{send_lines(["burn"])[0]}\n", 1s)
    close("ground")
    send_again(["burn"])

    scenarios.set_disk_fault(:ok)
    wait(1m)
    advance("999")
    expect hear("spacecraft") == "FRAME ground-1 104 burn\nCLOCK 999"
  })
}

test "the welcome counts a frame that was still being saved" {
  with_relay(() => {
    expect load(plain_link) == "OK"
    scenarios.set_disk_fault(:slow(3s))
    _ = write_bytes("ground", "SEND 0 burn\n", 1s)
    expect redial("ground") == "OK ground sent=1\nCLOCK 0"
  })
}

// Each console does what README.md says to do on a shared side. It has one SEND open at a time, and
// repeats it until it hears the reply. Some replies are lost, and the clock moves now and then.
test "consoles that share a side and repeat what they send get each frame there once" (seed: u64) {
  with_relay(() => {
    var rng = random.new(seed), clock = 0
    expect load(plain_link) == "OK"
    var confirmed = [0, 0, 0], open_lines: List<Text?> = [none, none, none]
    while confirmed.sum() < 9 {
      i = rng.below(3)
      if confirmed[i] == 3 { continue }
      if rng.below(6) == 0 {
        clock += 1
        advance("{clock}")
      }

      sent = sent_count(redial("ground"))
      line = open_lines[i] else "SEND ground-{sent + 1} {clock} console{i} order{confirmed[i]}"
      open_lines[i] = line
      if rng.below(2) == 0 { continue }  // It's held up on its way.

      reply = ask("ground", line)
      if rng.below(3) == 0 { continue }  // The reply is lost.

      open_lines[i] = none
      if reply.starts_with("OK ") or reply == "ERR taken" {
        confirmed[i] += 1
      } else {
        expect reply == "ERR clash" or reply == "ERR stale"
      }
    }

    advance("999")
    heard = hear("spacecraft")
    expect heard.count("FRAME") == 9
    for i in 0..3 {
      for order in 0..3 { expect heard.count("console{i} order{order}") == 1 }
    }
  })
}

type Mishap = slow_network | slow_disk | failing_disk | full_disk | power_failure

// The console sends a burst without waiting for replies. Only the start of it gets through before
// the console gives up, and the rest reaches the old connection at the very end.
test "whatever becomes of a burst, a console that sends it again gets each frame there once" (
  seed: u64,
) {
  with_relay(() => {
    var rng = random.new(seed)
    payloads = List.filled_by(1 + rng.below(4), _ => "{rng.below(3)}")
    burst = "{send_lines(payloads).join("\n")}\n"
    cut = min(rng.below(2 * burst.size), burst.size)
    mishap = each(Mishap.all)

    expect load(plain_link) == "OK"
    scenarios.set_disk_fault(match mishap {
      :slow_network => :ok
      :slow_disk | :power_failure => :slow(Duration.from_ms(rng.below(3_000)))
      :failing_disk => :error
      :full_disk => :full
    })

    _ = write_bytes("ground", burst[..cut], Duration.from_ms(1 + rng.below(2_000)))

    if mishap is :power_failure { power_loss() }
    scenarios.set_disk_fault(:ok)
    if mishap is :power_failure { start([]) }
    if mishap is :failing_disk | :full_disk { wait(1m) }

    send_again(payloads)
    _ = write_bytes("ground", burst[cut..], 1s)
    wait(1m)

    _ = redial("board")
    advance("999")
    frames = List.filled_by(payloads.size, i => "FRAME ground-{i + 1} {101 + i} {payloads[i]}\n")
    expect redial("spacecraft") == "OK spacecraft sent=0\n{frames.join("")}CLOCK 999"
  })
}
