// How any request is read and answered, whatever it's about.
import random
import server/scenarios { close, write_bytes }
import ../main { ask, hello, load, load_deep_space, redial, with_relay }
import ../samples { plain_link }
import ../side { Side }

with scenarios

// ## Malformed lines

test "a line that isn't a command closes the connection, and the lines after it aren't run" {
  with_relay(() => {
    reply = write_bytes("board", "REWIND\nADVANCE 9\n", 1s)
    expect reply.bytes() == "ERR unknown\n"
    expect reply.is_closed()
    expect redial("board") == "OK board"
    expect ask("board", "ADVANCE 1") == "OK 1"
  })
}

test "a request with a word too many or too few is unknown, and closes the connection" {
  with_relay(() => {
    (connection, line) = each(
      ("new", "HELLO"),
      ("new", "{hello("board")} ground-1"),
      ("new", "{hello("ground")} spacecraft-1 spacecraft-2"),
      ("board", "KNEW ground-1 spacecraft-1 spacecraft-2"),
      ("board", "LATEST ground-1 9"),
      ("board", "FIND spacecraft"),
      ("board", "FIND moon wheel spacecraft-1 spacecraft-2"),
      ("board", "WINDOWS ground-1 9 1"),
      ("board", "WINDOWS ground-1 9 1 0 0 0"),
      ("board", "FAULT ground a b 9 1"),
      ("board", "FAULT moon a b 9 1 0 ground-1 ground-2"),
      ("ground", "SEND 0"),
      ("ground", "SEND ground-1"),
      ("ground", "SEND ground-1 0"),
      ("ground", "SENT ground-1 ground-2"),
      ("ground", "SENT spacecraft-1 x"),
    )
    reply = write_bytes(connection, "{line}\n", 1s)
    expect reply.bytes() == "ERR unknown\n"
    expect reply.is_closed()
  })
}

test "FRAMES and KNEW refuse a bad first argument before a word too many, unlike the others" {
  with_relay(() => {
    load_deep_space("RATE ground 0 80")
    for line in ["FRAMES moon a b", "KNEW x a b"] { expect ask("board", line) == "ERR bad" }

    line = each("FRAMES ground a b", "WINDOWS x 1 1 1 1 1", "")
    reply = write_bytes("board", "{line}\n", 1s)
    expect reply.bytes() == "ERR unknown\n"
    expect reply.is_closed()
  })
}

test "a line that isn't UTF-8 is unknown, and closes the connection" {
  with_relay(() => {
    reply = write_bytes(each("new", "board"), concat(["HELLO ", [u8(0xff)], "\n"]), 1s)
    expect reply.bytes() == "ERR unknown\n"
    expect reply.is_closed()
  })
}

// ## The ends of lines

test "a HELLO and the board's requests may have 1,024 bytes" {
  with_relay(() => {
    load_deep_space("RATE ground 0 80")
    (connection, line, answer) = each(
      ("new", hello("board"), "OK board"),
      ("board", "STATUS", "OK clock=0 ground=0 spacecraft=0 next=none"),
    )
    expect ask(connection, line.pad_end(1_024)) == answer

    if connection == "new" { close(connection) }
    reply = write_bytes(connection, "{line.pad_end(1_025)}\n", 1s)
    expect reply.bytes() == "ERR long\n"
    expect reply.is_closed()
  })
}

test "SENT may have 1,024 bytes, like any line but a SEND" {
  with_relay(() => {
    expect ask("ground", "SENT ground-".pad_end(1_024, '0')) == "OK 0"
    expect ask("ground", "SENT ground-".pad_end(1_025, '0')) == "ERR long"
  })
}

test "a line may end with CR LF, which is no part of a payload" {
  with_relay(() => {
    expect ask("new", "{hello("board")}\r") == "OK board"
    timeline = "TRAVEL 0 600\r\nRATE ground 0 80\r\nRATE spacecraft 0 160"
    expect ask("new", "LOAD\r\n{timeline}\r\nEND\r") == "OK"
    expect ask("ground", "SEND 0 ping\r\nSEND 0 ping%0d\r") == "OK ground-1\nOK ground-2"
    expect ask("board", "FRAME ground-1")
      == "OK ground-1 sent=0 leaves=0 arrives=600.4 bytes=4 state=in-flight payload=ping"
    expect ask("board", "FRAME ground-2")
      == "OK ground-2 sent=0 leaves=0.4 arrives=600.9 bytes=5 state=queued payload=ping%0d"
  })
}

// ## Many requests at once

// Writes the requests at once, and sees that they get these replies, each within 10 seconds of the
// one before. Work takes no time in a scene, so a slow disk stands in for it. A sync may take up to
// a second, since one save can wait for seven of them while the store rewrites its log.
fn expect_prompt_replies(connection: Str, exchanges: [(Text, Text)], sync_time: Duration) {
  scenarios.set_disk_fault(:slow(sync_time))
  var heard = ask(connection, exchanges.map(pair => pair.0).join("\n"))
  expect heard != ""
  while heard.lines().size < exchanges.size {
    more = write_bytes(connection, "", 10s).bytes().utf8_lossy().trim_end()
    expect more != ""
    heard.add("\n{more}")
  }

  expect heard == exchanges.map(pair => pair.1).join("\n")
}

test "the board's replies come promptly and in order, whatever is waiting behind them" (seed: u64) {
  with_relay(() => {
    var rng = random.new(seed), clock = 0
    exchanges = List.filled_by(48 + rng.below(72), i => {
      match rng.below(6) {
        _ if i % 3 == 2 => {
          clock += 1
          ("ADVANCE {clock}", "OK {clock}")
        }
        0 => ("LOAD\n{plain_link}\nEND", "OK")
        1 => ("STATUS", "OK clock={clock} ground=0 spacecraft=0 next=none")
        2 => ("FIND ground x", "OK 0")
        3 => ("FAULT ground x y 0 1 0", "OK unheard missed=0")
        4 => ("FRAME ground-1", "ERR missing")
        else => ("ADVANCE soon", "ERR bad")
      }
    })

    expect_prompt_replies("board", exchanges, Duration.from_ms(1 + rng.below(1_000)))
  })
}

test "a station's replies come promptly and in order, whatever is waiting behind them" (seed: u64) {
  with_relay(() => {
    var rng = random.new(seed), sent = 0
    side = Side.all[rng.below(2)].name
    exchanges = List.filled_by(48 + rng.below(72), i => {
      match rng.below(3) {
        0 if i > 0 => ("SENT {side}-{sent}", "OK 0")
        1 if i > 0 => ("SEND {side}-1 0 x", "ERR taken")
        else => {
          sent += 1
          ("SEND 0 x", "OK {side}-{sent}")
        }
      }
    })

    expect load(plain_link) == "OK"
    expect_prompt_replies(side, exchanges, Duration.from_ms(1 + rng.below(1_000)))
  })
}
