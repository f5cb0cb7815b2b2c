// The connection of a console or a simulator. It sends frames, and is given those that reach it.
import server/listener
import server/rules
import ./channel { FrameId }
import ./link
import ./refusal { Refusal }
import ./replies
import ./seconds { Time }
import ./side { Side }
import ./state { database }
import ./words

const max_line_size = 64 + 3 * link.max_frame_size  // Every byte of a payload may be escaped.
const frames_per_batch = 1_000

// `resume` is the rest of the greeting, which may name the last frame that the client has.
pub fn serve(edit connection: listener.Connection, side: Side, resume: [Str]) {
  var last_given = read_resume(side, resume) catch reason {
    return connection.send("ERR {reason.name}\n")
  }

  // After a lost reply, this count tells the sender whether its frame was taken.
  connection.send("OK {side.name} sent={database.state().sent_by(side).frames.size()}\n")
  var told: Time? = none
  loop {
    // Every frame arrives after it's sent, so there's only news when the clock has moved. The time
    // goes last, and a client that has read it has read all that arrived by then.
    clock = database.state().clock
    if told != clock {
      give_frames(edit connection, side.other(), clock, edit last_given)
      connection.send("CLOCK {seconds.format(clock)}\n")
      told = clock
    }

    news = database.watch(state => state.clock != clock) catch _ { fail listener.EndReason.aborted }

    connection.mark_idle()
    line = connection.read_line_or(max_line_size, news.key, () => news.is_due()) else continue
    if not replies.send(edit connection, () => respond(side, line)) { return }
  }
}

fn read_resume(side: Side, resume: [Str]) -> Int? {
  number = try words.cursor(resume, side.other())
  state = database.state()
  _ = state.sent_by(side.other()).arrival_of(number, state.clock)
  number
}

// The record serves as every client's outbox, so a slow one holds up nobody and misses nothing.
fn give_frames(
  edit connection: listener.Connection,
  sender: Side,
  clock: Time,
  edit last_given: Int?,
) {
  loop {
    batch = database.state()
        .sent_by(sender)
        .received_by(clock, last_given, frames_per_batch) catch _ {
      panic("a frame that was received stays received")
    }

    if batch.is_empty() { return }

    for (number, frame) in batch {
      payload = words.escape(database.state().sent_by(sender).payload(number))
      arrival = seconds.format(frame.passage.arriving.last)
      connection.send("FRAME {FrameId { sender, number }} {arrival} {payload}\n")
      last_given = number
    }
  }
}

// The reply is the same whatever the frame's fate, which its sender has no way to know.
fn respond(side: Side, line: [u8]) -> Text {
  arguments = line.strip_prefix("SEND ") else fail Refusal.unknown
  (time, escaped) = arguments.cut(' ')
  payload = words.payload(escaped else fail Refusal.unknown)
  now = words.time(time.utf8_lossy())
  number = database.change(rules.no_caller(), (state, _) => state.send(side, now, payload))
  "OK {FrameId { sender: side, number }}"
}
