// TOKENS=board:…,ground:…,spacecraft:… relay --listen HOST:PORT [--data DIR]
//
// Carries frames between a control console and a spacecraft simulator, under a past incident's
// signal delays and outages. README.md describes the protocol.
import cli
import net
import system
import tasks
import server/config
import server/listener
import server/saved_state
import ./board
import ./privacy
import ./state { database, State }
import ./station
import ./talk

// Only the board moves the clock or loads a timeline, and only a station sends a frame. Each
// has to sign in first.
claim never uses State.advance except [board.serve]
claim never uses State.load except [board.serve]
claim never uses State.send except [station.serve]
claim never uses board.serve except [talk.handle_connection]
claim never uses station.serve except [talk.handle_connection]

// Nothing else reaches the record, whatever methods it has. `attend` is the store's own upkeep.
claim never uses saved_state.Store except [board.serve, station.serve, saved_state.Database.attend]

data Options is cli.Cli {
  listen: net.Address,  // where the board, the console and the simulator dial in
  data: cli.File?,      // the folder that holds this reenactment's record (data by default)
}

fn run_listener(address: net.Address, tokens: config.Tokens) {
  has_listened = listener.serve(
    address.host,
    address.port,
    talk.options,
    port => Console.line("listening on {address.line_with_port(port)}"),
    connection => talk.handle_connection(edit connection, tokens),
    talk.send_goodbye,
  )
  if not has_listened { tasks.quit(1) }
}

fn main() {
  system.private_file_modes()  // so that this machine's other users can't read the record
  options = cli.read<Options>("relay")
  tokens = talk.read_tokens()
  folder: Path = options.data?.path() else "data"
  with saved_state.Store = database.open_in(folder) {
    database.upkeep().run(() => run_listener(options.listen, tokens))
  }
}
