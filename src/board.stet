// The review board's connection. A change is confirmed only once it's on disk.
import server/listener
import server/rules
import ./fault { Fault }
import ./refusal { Refusal }
import ./replies
import ./reports
import ./seconds
import ./state { database }
import ./timeline_text
import ./words

const max_line_size = 1_024
const max_timeline_lines = 10_000

pub fn serve(edit connection: listener.Connection) {
  connection.send("OK board\n")
  var flushed = Clock.monotonic()
  loop {
    connection.mark_idle()
    line = connection.read_line(max_line_size)
    stays_open = if line.trim() == "LOAD" {
      lines = read_timeline_lines(edit connection)
      replies.send(edit connection, edit flushed, () => load(lines))
    } else {
      replies.send(edit connection, edit flushed, () => respond(line))
    }

    if not stays_open { return }
  }
}

fn read_timeline_lines(edit connection: listener.Connection) -> List<Text> {
  var lines = List<Text>()
  loop {
    line = connection.read_line(max_line_size)
    if line.trim() == "END" { return lines }
    if lines.size == max_timeline_lines { fail listener.EndReason.too_long }
    lines.push(line.utf8_lossy())
  }
}

fn load(lines: [Text]) -> Text {
  timeline = timeline_text.parse(lines) catch flaw { return "ERR timeline {flaw.reason}" }
  database.change(rules.no_caller(), (state, _) => state.load(timeline))
  "OK"
}

fn respond(line: [u8]) -> Text {
  request = words.split(line)
  match request[..] {
    ["ADVANCE", time] => {
      to = words.time(time)
      database.change(rules.no_caller(), (state, _) => state.advance(to))
      "OK {seconds.format(to)}"
    }
    ["STATUS"] => reports.status(database.state())
    ["FRAMES", side, ..] => {
      sender = words.side(side)
      reports.frames(database.state(), sender, words.cursor(request[2..], sender))
    }
    ["FIND", side, text] | ["FIND", side, text, _] => {
      sender = words.side(side)
      after = words.cursor(request[3..], sender)
      reports.find(database.state(), sender, words.payload(text), after)
    }
    ["FRAME", id] => reports.frame(database.state(), words.frame_id(id))
    ["KNEW", frame, ..] => {
      id = words.frame_id(frame)
      reports.knowledge(database.state(), id, words.cursor(request[2..], id.sender.other()))
    }
    ["LATEST", id, due, size] => reports.latest_reply(
      database.state(),
      words.frame_id(id),
      words.time(due),
      words.frame_size(size),
    )
    ["WINDOWS", id, due, size, decide] | ["WINDOWS", id, due, size, decide, _] => reports.windows(
      database.state(),
      words.frame_id(id),
      words.time(due),
      words.frame_size(size),
      words.time(decide),
      request.get(5).map(time => words.time(time)),
    )
    ["FAULT", side, alarm, command, due, size, decide, ..] if request.size <= 8 => {
      sender = words.side(side)
      reports.finding(database.state(), Fault {
        side: sender,
        after: words.cursor(request[7..], sender),
        alarm: words.payload(alarm),
        command: words.payload(command),
        due: words.time(due),
        size: words.frame_size(size),
        decide: words.time(decide),
      })
    }
    else => fail Refusal.unknown
  }
}
