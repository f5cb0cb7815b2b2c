// The review board's connection. A change is confirmed only once it's on disk.
import server/listener
import server/rules
import ./refusal { Refusal }
import ./replies
import ./seconds
import ./state { database }
import ./words

const max_line_size = 1_024

pub fn serve(edit connection: listener.Connection) {
  connection.send("OK board\n")
  loop {
    connection.mark_idle()
    line = connection.read_line(max_line_size)
    if not replies.send(edit connection, () => respond(line)) { return }
  }
}

fn respond(line: [u8]) -> Text {
  match words.split(line)[..] {
    ["ADVANCE", time] => {
      to = words.time(time)
      database.change(rules.no_caller(), (state, _) => state.advance(to))
      "OK {seconds.format(to)}"
    }
    else => fail Refusal.unknown
  }
}
