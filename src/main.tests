// What the scenes in scenes/ share. Each runs the real main on a simulated network, disk and clock.
import server/scenarios { close, power_loss, start, write_bytes }

with scenarios

const roles = ["board", "ground", "spacecraft"]

fn token_of(role: Str) -> Text { "secret-token-of-the-{role}" }

// Starts the relay, with a connection signed in for each role and named after it.
pub fn with_relay(scenario: fn()) { with_relay_on([], scenario) }

// The same, on a disk that starts with these files.
pub fn with_relay_on(files: [(Str, [u8])], scenario: fn()) {
  tokens = roles.map(role => "{role}:{token_of(role)}").join(",")
  scenarios.run(
    main,
    settings: ["--listen", "127.0.0.1:8090", "TOKENS={tokens}"],
    files: files,
    () => {
      for role in roles { _ = dial(role, role) }
      scenario()
    },
  )
}

// ## Clients

pub fn hello(role: Str) -> Text { "HELLO {token_of(role)}" }

// Sends a line on the named connection, which stays open, and returns all that comes back.
pub fn ask(connection: Str, line: Str) -> Text {
  write_bytes(connection, "{line}\n", 10s).bytes().utf8_lossy().trim_end()
}

// Returns what the relay has pushed to the named connection.
pub fn hear(connection: Str) -> Text {
  write_bytes(connection, "", 1s).bytes().utf8_lossy().trim_end()
}

// Signs in on the named connection, and returns the relay's welcome.
pub fn dial(connection: Str, role: Str) -> Text { ask(connection, hello(role)) }

// The same, for a station that says it has the frames up to `id`.
pub fn resume(connection: Str, side: Str, id: Str) -> Text { ask(connection, "{hello(side)} {id}") }

// Drops the role's own connection, and signs in on it again.
pub fn redial(role: Str) -> Text {
  close(role)
  dial(role, role)
}

// ## Steps

pub fn load(timeline: Str) -> Text { ask("board", "LOAD\n{timeline}\nEND") }

pub fn advance(time: Str) { expect ask("board", "ADVANCE {time}") == "OK {time}" }

// Moves the clock, and sends a frame once the side has heard the new time.
pub fn send_at(time: Str, side: Str, payload: Str) {
  advance(time)
  _ = hear(side)
  expect ask(side, "SEND {time} {payload}").starts_with("OK {side}-")
}

// Cuts the power, and starts the relay again. Only the board dials back in.
pub fn restart() {
  power_loss()
  start([])
  expect redial("board") == "OK board"
}

// The board's line about a frame, without its payload.
pub fn described(id: Str) -> Text { ask("board", "FRAME {id}").cut_text(" payload=").0 }

// ## Incidents

// Loads a timeline in which a signal takes 600 seconds. The entries have to give the ground's rate.
pub fn load_deep_space(entries: Str) {
  expect load("TRAVEL 0 600\nRATE spacecraft 0 160\n{entries}") == "OK"
}

// In deep space, it arrives at 600.95.
pub fn send_alarm() { send_at("0", "spacecraft", "wheel 2 overheating") }

// The alarm repeats. The first two are lost as they arrive, and spacecraft-4 arrives at 660.95.
pub fn with_overheating_wheel(scenario: fn()) {
  with_relay(() => {
    load_deep_space("""
      RATE ground 0 80
      OUTAGE ground 590 640
      OUTAGE ground 900 1000
      OUTAGE spacecraft 1700 1750
      """)
    for time in ["0", "30", "45", "60", "90"] {
      send_at(time, "spacecraft", if time == "45" { "wheel 1 ok" } else { "wheel 2 overheating" })
    }

    scenario()
  })
}

// The ground is out for a second in every ten, 1,500 times. The spacecraft's frame arrives at 1.1.
pub fn with_many_outages(scenario: fn()) {
  with_relay(() => {
    outages = List.filled_by(1_500, i => "OUTAGE ground {10 * i + 10} {10 * i + 11}").join("\n")
    expect load("TRAVEL 0 1\nRATE ground 0 80\nRATE spacecraft 0 80\n{outages}") == "OK"
    send_at("0", "spacecraft", "x")
    scenario()
  })
}

// Asks FAULT about the overheating wheel, and a command of 9 bytes.
pub fn judge_wheel(deadline: Str, decide: Str = "60", after: Str? = none) -> Text {
  request = "FAULT spacecraft overheat safe {deadline} 9 {decide}"
  ask("board", if after is some(id) { "{request} {id}" } else { request })
}

// ## README.md

test "the example in README.md" {
  with_relay(() => {
    expect load("TRAVEL 0 600\nRATE ground 0 80\nRATE spacecraft 0 160\nOUTAGE ground 900 1500")
      == "OK"
    expect redial("spacecraft") == "OK spacecraft sent=0\nCLOCK 0"
    expect ask("spacecraft", "SEND 0 wheel 2 overheating") == "OK spacecraft-1"
    advance("300")
    expect hear("spacecraft") == "CLOCK 300"
    expect redial("ground") == "OK ground sent=0\nCLOCK 300"
    expect ask("ground", "SEND 300 start slew") == "OK ground-1"
    advance("700")
    expect hear("spacecraft") == "CLOCK 700"
    expect hear("ground") == "FRAME spacecraft-1 600.95 wheel 2 overheating\nCLOCK 700"
    expect ask("ground", "SEND 700 safe mode") == "OK ground-2"

    expect ask("board", "KNEW ground-1") == "OK 0"
    expect ask("board", "KNEW ground-2")
      == "OK 1\nspacecraft-1 sent=0 leaves=0 arrives=600.95 bytes=19 state=received"
    expect ask("board", "LATEST spacecraft-1 1800 9")
      == "OK in-time known=600.95 earliest=600.95 latest=899.099999 margin=298.149999"

    times = "known=600.95 earliest=660.95 latest=899.099999 usable=238.149999"
    response = "met command=ground-2 took=99.05"
    expect ask("board", "FAULT spacecraft overheat safe 1800 9 60")
      == "OK in-time alarm=spacecraft-1 missed=0 {times} response={response} provisional"
  })
}
