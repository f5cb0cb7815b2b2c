// Runs the built relay on real sockets with the largest timeline, the largest frames and a side's
// whole quota, and then kills it to see that the record is still there.
//
// It starts in an empty folder, with the program's path in PROGRAM and a free port in PORT.
import exec
import net
import settings
import tasks
import server/listener

const max_line_size = 256 << 10

const tokens =
  "board:board-0123456789ab,ground:ground-0123456789ab,spacecraft:spacecraft-0123456789ab"

// The socket closes when this is dropped.
type Client { socket: net.Conn, connection: listener.Connection }

fn Client.new(role: Str) -> Client {
  socket = net.connect("127.0.0.1", port())
  connection = listener.wrap_outgoing(socket.id(), 2m)
  var client = Client { socket, connection }
  client.ask("HELLO {role}-0123456789ab", "OK {role}")
  client
}

fn Client.hear(edit self, start: Str) {
  line = @connection.read_line(max_line_size).utf8_lossy()
  if not line.starts_with(start) {
    Log.line("expected {start.first_bytes(80)}, but got {line.first_bytes(80)}")
    panic("wrong reply")
  }
}

fn Client.ask(edit self, request: Str, reply_start: Str) {
  @connection.send("{request}\n")
  @hear(reply_start)
}

// The same, for a request that has to be answered within 10 seconds.
fn Client.ask_promptly(edit self, request: Str, reply_start: Str) {
  asked = Clock.monotonic()
  @ask(request, reply_start)
  if Clock.monotonic() - asked > 10s { panic("{request.first_bytes(80)} took too long") }
}

fn Client.hear_promptly(edit self, start: Str) {
  began = Clock.monotonic()
  @hear(start)
  if Clock.monotonic() - began > 10s { panic("{start} was held back") }
}

fn port() -> net.Port { settings.port("PORT") else panic("PORT isn't set") }

fn start_relay(folder: Str) -> exec.Child {
  program = Env.get("PROGRAM") else panic("PROGRAM isn't set")
  command = exec.any_program(program, ["--listen", "127.0.0.1:{port()}", "--data", "{folder}"])
  options = exec.Start {
    output: :pipe,
    error: :inherit,
    settings: [exec.EnvVar { name: "TOKENS", value: tokens }],
  }

  :started(relay) = exec.start(command, options) else panic("the relay didn't start")
  if Exec.stream(relay, :output)?.next() is none { panic("the relay didn't listen") }
  relay
}

// From 10,000 s on, no gap between the ground's outages fits a large frame. So a search that starts
// after the last one has to go back through them all.
fn largest_timeline() -> Text {
  var text = "TRAVEL 0 100\nRATE ground 0 524288\nRATE spacecraft 0 524288\n"
  for i in 0..9_997 {
    text.add("OUTAGE ground {10_000 + 3 * i} {10_000 + 3 * i + 2}\n")
  }

  text
}

// Sends frames from many connections at once, so that they share the waits for the disk.
fn send_many(side: Str, connections: Int, frames_each: Int, payload: Str) {
  _ = tasks.map_index(connections, _ => {
    var client = Client(side)
    client.hear("CLOCK 0")
    for _ in 0..frames_each { client.ask("SEND 0 {payload}", "OK {side}-") }
  })
}

fn fill_record(largest_payload: Str) {
  Client("board").ask("LOAD\n{largest_timeline()}END", "OK")

  // The spacecraft uses up its 128 MiB, and the ground its 200,000 frames.
  send_many("spacecraft", 8, 256, largest_payload)
  send_many("ground", 200, 1_000, "x")
  for side in ["ground", "spacecraft"] {
    var client = Client(side)
    client.hear("CLOCK 0")
    client.ask("SEND 0 x", "ERR full")
  }
}

fn read_record(largest_payload: Str) {
  var board = Client("board")
  board.ask("STATUS", "OK clock=0 ground=200000 spacecraft=2048 ")
  board.ask(
    "LATEST spacecraft-1 40090 65536",
    "OK in-time known=101 earliest=101 latest=9998.999999 ",
  )
  board.ask("ADVANCE 5000", "OK 5000")

  var ground = Client("ground"), spacecraft = Client("spacecraft")
  for number in 1..=2_048 {
    ground.hear("FRAME spacecraft-{number} {100 + number} {largest_payload}")
  }

  for number in 1..=200_000 { spacecraft.hear("FRAME ground-{number} ") }
  ground.hear("CLOCK 5000")
  spacecraft.hear("CLOCK 5000")

  board.ask("KNEW ground-200000", "OK 0")
  board.ask(
    "FRAME spacecraft-2048",
    "OK spacecraft-2048 sent=0 leaves=2047 arrives=2148 bytes=65536 ",
  )
  board.ask("FRAMES ground ground-150000", "OK 1000 more")
}

// Goes through every page of a side that has used up its quota.
fn list_own_frames(side: Str, count: Int) {
  var client = Client(side)
  client.hear("CLOCK 0")
  for after in 0..count by 1_000 {
    left = count - after
    client.ask("SENT {side}-{after}", if left > 1_000 { "OK 1000 more" } else { "OK {left}" })
    for number in after + 1..=min(after + 1_000, count) { client.hear("{side}-{number} sent=0 ") }
  }

  client.ask("SENT {side}-{count}", "OK 0")
}

// Each of these reads a side's whole record, or walks the whole timeline, or both. The long text
// nearly matches at every byte.
fn judge_record() {
  var board = Client("board")
  near_miss = "{"%ff".repeat(160)}x{"%ff".repeat(160)}"
  board.ask_promptly("FIND spacecraft {near_miss}", "OK 0")
  board.ask_promptly("FIND ground y", "OK 0")
  board.ask_promptly("FAULT spacecraft {near_miss} x 5000 1 0", "OK unheard missed=0")
  board.ask_promptly(
    "FAULT ground x {near_miss} 5000 1 0",
    "OK in-time alarm=ground-1 missed=0 known=100.000016 earliest=2048 ",
  )

  // A byte takes 16 microseconds, and fits in each gap between the 9,997 outages.
  times = "known=101 earliest=101 latest=49899.999984 usable=29804.830035"
  board.ask_promptly(
    "FAULT spacecraft %ff y 50000 1 0",
    "OK in-time alarm=spacecraft-1 missed=0 {times} response=none provisional",
  )
  board.ask_promptly("WINDOWS spacecraft-1 50000 1 0 39987", "OK 1")
  board.hear("first=39990 last=49899.999984")
  board.ask_promptly("WINDOWS spacecraft-1 50000 1 0", "OK 1000 more")
}

// Two of the board's connections each write a burst. Answering it all would take minutes, so they
// hang up once both have had a few replies. slow/many_requests.py waits for every one.
fn ask_many_at_once() {
  var finder = Client("board"), judge = Client("board")
  finder.ask_promptly(burst_of("FIND ground y"), "OK 0")
  judge.ask_promptly(burst_of("FAULT ground y x 5000 1 0"), "OK unheard missed=0")
  for _ in 0..5 {
    finder.hear_promptly("OK 0")
    judge.hear_promptly("OK unheard missed=0")
  }
}

fn burst_of(request: Str) -> Text { "{request}\n".repeat(999) + request }

// The rate changes every second, and the largest frame needs nearly all of those seconds.
fn cross_most_rates() {
  relay = start_relay("rates")
  var timeline = "TRAVEL 0 100\nRATE spacecraft 0 8\n"
  for time in 0..9_998 {
    timeline.add("RATE ground {time} {["52.25", "52.75"][time % 2]}\n")
  }

  var board = Client("board")
  board.ask("LOAD\n{timeline}END", "OK")
  send_many("spacecraft", 1, 1, "x")
  send_many("ground", 1, 1, "x".repeat(65_536))
  board.ask("FRAME ground-1", "OK ground-1 sent=0 leaves=0 arrives=10086.440192 ")
  board.ask(
    "LATEST spacecraft-1 10086.440192 65536",
    "OK too-late known=101 earliest=9986.440192 latest=0 ",
  )
  board.ask("LATEST spacecraft-1 10086.440191 65536", "OK unreachable")
  _ = exec.stop(relay, :kill, 10s)
}

fn main() {
  cross_most_rates()

  largest_payload = "%ff".repeat(65_536)
  first_run = start_relay("full")
  fill_record(largest_payload)
  _ = exec.stop(first_run, :kill, 10s)

  second_run = start_relay("full")
  list_own_frames("ground", 200_000)
  list_own_frames("spacecraft", 2_048)
  read_record(largest_payload)
  judge_record()
  ask_many_at_once()
  if exec.stop(second_run, :term, 10s) is not :exited(0) { panic("the relay didn't stop cleanly") }
}
