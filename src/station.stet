// The connection of a console or a simulator, which is told whenever the clock moves.
import server/listener
import ./seconds { Time }
import ./side { Side }
import ./state { database }

const max_line_size = 1_024

pub fn serve(edit connection: listener.Connection, side: Side) {
  connection.send("OK {side.name}\n")
  var told: Time? = none
  loop {
    clock = database.state().clock
    if told != clock {
      connection.send("CLOCK {seconds.format(clock)}\n")
      told = clock
    }

    news = database.watch(state => state.clock != clock) catch _ { fail listener.EndReason.aborted }

    connection.mark_idle()
    _ = connection.read_line_or(max_line_size, news.key, () => news.is_due()) else continue
    return connection.send("ERR unknown\n")
  }
}
