// Who may sign in, and what each role may do.
import server/scenarios { wait, write_bytes }
import ../main { ask, hear, load_deep_space, redial, send_alarm, with_relay }

with scenarios

test "a client without a token is turned away, and its later lines aren't run" {
  with_relay(() => {
    (greeting, refusal) = each(("HELLO a-guess-at-the-secret", "token"), ("ADVANCE 9", "unknown"))
    reply = write_bytes("stranger", "{greeting}\nADVANCE 9\n", 5s)
    expect reply.bytes() == "ERR {refusal}\n".bytes
    expect reply.is_closed()
    expect ask("board", "ADVANCE 1") == "OK 1"
  })
}

test "a station can't ask the board's questions, and the board can't send frames" {
  with_relay(() => {
    request = each(
      "STATUS",
      "FRAMES spacecraft",
      "FRAME spacecraft-1",
      "KNEW spacecraft-1",
      "LATEST spacecraft-1 9 1",
      "FIND spacecraft wheel",
      "WINDOWS spacecraft-1 9 1 0",
      "FAULT spacecraft overheat safe 9 1 0",
      "LOAD",
    )
    expect ask("ground", request) == "ERR unknown"
    expect ask("board", "SEND 0 forged") == "ERR unknown"
  })
}

test "only the board moves the clock" {
  with_relay(() => {
    side = each("ground", "spacecraft")
    expect ask(side, "ADVANCE 9") == "ERR unknown"
    expect redial(side) == "OK {side} sent=0\nCLOCK 0"

    wait(1h, jumps: 10)
    expect hear(side) == ""
    expect ask("board", "ADVANCE 1") == "OK 1"
    expect hear(side) == "CLOCK 1"
  })
}

test "a station has no command that moves the clock, or counts what's in flight" {
  with_relay(() => {
    load_deep_space("RATE ground 0 8")
    send_alarm()
    expect ask("ground", each("JUMP 700", "PEEK")) == "ERR unknown"
    expect ask("board", "STATUS") == "OK clock=0 ground=0 spacecraft=1 next=600.95"
  })
}
