// These tests run the real main on a simulated network, disk and clock.
import server/scenarios { power_loss, start, write_bytes }

with scenarios

fn with_relay(scenario: fn()) {
  scenarios.run(main, settings: ["--listen", "127.0.0.1:8090"], scenario)
}

// Sends a line on the named connection, which stays open, and returns all that comes back.
fn ask(connection: Str, line: Str) -> Text {
  write_bytes(connection, "{line}\n", 10s).bytes().utf8_lossy().trim_end()
}

test "the clock never goes back, even after a power failure" {
  with_relay(() => {
    expect ask("board", "ADVANCE 12.50") == "OK 12.5"
    expect ask("board", "ADVANCE 12.5") == "OK 12.5"
    expect ask("board", "ADVANCE soon") == "ERR bad"

    power_loss()
    start([])
    expect ask("board again", "ADVANCE 12.499999") == "ERR past"
  })
}

test "a line that isn't a command closes the connection, and the lines after it aren't run" {
  with_relay(() => {
    reply = write_bytes("board", "REWIND\nADVANCE 9\n", 1s)
    expect reply.bytes() == "ERR unknown\n"
    expect reply.is_closed()
    expect ask("board again", "ADVANCE 1") == "OK 1"
  })
}
