// The review board's connection. A change is confirmed only once it's on disk.
import server/listener
import server/rules
import ./fault { Fault }
import ./refusal { Refusal }
import ./replies
import ./reports
import ./seconds
import ./state { database }
import ./timeline_text
import ./words

const max_timeline_lines = 10_000

pub fn serve(edit connection: listener.Connection) {
  connection.send("OK board\n")
  var flushed = Clock.monotonic()
  loop {
    connection.mark_idle()
    line = connection.read_line(words.max_line_size)
    stays_open = if line.trim() == "LOAD" {
      lines = read_timeline_lines(edit connection)
      replies.send(edit connection, edit flushed, () => load(lines))
    } else {
      replies.send(edit connection, edit flushed, () => respond(line))
    }

    if not stays_open { return }
  }
}

fn read_timeline_lines(edit connection: listener.Connection) -> List<Text> {
  var lines = List<Text>()
  loop {
    line = connection.read_line(words.max_line_size)
    if line.trim() == "END" { return lines }
    if lines.size == max_timeline_lines { fail listener.EndReason.too_long }
    lines.push(line.utf8_lossy())
  }
}

fn load(lines: [Text]) -> Text {
  timeline = timeline_text.parse(lines) catch flaw { return "ERR timeline {flaw.reason}" }
  database.change(rules.no_caller(), (state, _) => state.load(timeline))
  "OK"
}

// The first refusal is the one that's given, so it matters when `words.optional` is called. FRAMES
// and KNEW read an argument before it, and `FRAMES moon a b` is `bad`. The others call it first, so
// `FIND moon x a b` is `unknown`, which also closes the connection.
fn respond(line: [u8]) -> Text {
  request = words.split(line)
  match request[..] {
    ["ADVANCE", time] => {
      to = words.time(time)
      database.change(rules.no_caller(), (state, _) => state.advance(to))
      "OK {seconds.format(to)}"
    }
    ["STATUS"] => reports.status(database.state())
    ["FRAMES", side, ..] => {
      sender = words.side(side)
      last = words.optional(request[2..])
      reports.frames(database.state(), sender, words.cursor(last, sender))
    }
    ["FIND", side, text, ..] => {
      last = words.optional(request[3..])
      sender = words.side(side)
      reports.find(database.state(), sender, words.payload(text), words.cursor(last, sender))
    }
    ["FRAME", id] => reports.frame(database.state(), words.frame_id(id))
    ["KNEW", frame, ..] => {
      id = words.frame_id(frame)
      last = words.optional(request[2..])
      reports.knowledge(database.state(), id, words.cursor(last, id.sender.other()))
    }
    ["LATEST", id, due, size] => reports.latest_reply(
      database.state(),
      words.frame_id(id),
      words.time(due),
      words.frame_size(size),
    )
    ["WINDOWS", id, due, size, decide, ..] => {
      last = words.optional(request[5..])
      reports.windows(
        database.state(),
        words.frame_id(id),
        words.time(due),
        words.frame_size(size),
        words.time(decide),
        last.map(time => words.time(time)),
      )
    }
    ["FAULT", side, alarm, command, due, size, decide, ..] => {
      last = words.optional(request[7..])
      sender = words.side(side)
      reports.finding(database.state(), Fault {
        side: sender,
        after: words.cursor(last, sender),
        alarm: words.payload(alarm),
        command: words.payload(command),
        due: words.time(due),
        size: words.frame_size(size),
        decide: words.time(decide),
      })
    }
    else => fail Refusal.unknown
  }
}
