// The connection of a console or a simulator, which is told whenever the clock moves.
import server/listener
import server/rules
import ./link
import ./refusal { Refusal }
import ./replies
import ./seconds { Time }
import ./side { Side }
import ./state { database }
import ./words

const max_line_size = 64 + 3 * link.max_frame_size  // Every byte of a payload may be escaped.

pub fn serve(edit connection: listener.Connection, side: Side) {
  // After a lost reply, this count tells the sender whether its frame was taken.
  connection.send("OK {side.name} sent={database.state().sent_by(side).frames.size()}\n")
  var told: Time? = none
  loop {
    clock = database.state().clock
    if told != clock {
      connection.send("CLOCK {seconds.format(clock)}\n")
      told = clock
    }

    news = database.watch(state => state.clock != clock) catch _ { fail listener.EndReason.aborted }

    connection.mark_idle()
    line = connection.read_line_or(max_line_size, news.key, () => news.is_due()) else continue
    if not replies.send(edit connection, () => respond(side, line)) { return }
  }
}

// The reply is the same whatever the frame's fate, which its sender has no way to know.
fn respond(side: Side, line: [u8]) -> Text {
  arguments = line.strip_prefix("SEND ") else fail Refusal.unknown
  (time, escaped) = arguments.cut(' ')
  payload = words.payload(escaped else fail Refusal.unknown)
  now = words.time(time.utf8_lossy())
  number = database.change(rules.no_caller(), (state, _) => state.send(side, now, payload))
  "OK {side.name}-{number}"
}
