// The start and the end of each connection. A client's token decides which loop serves it, and so
// which commands it has.
import net
import server/auth_throttle
import server/config
import server/listener
import ./board
import ./side { Side }
import ./station
import ./words

pub const options: listener.Options = listener.Options {
  shutdown_timeout: 4s,
  request_read_timeout: 30s,
  files_per_connection: 0,
  queues_new_callers: false,  // Or one connection's slow requests would wait for all of another's.
}

type Role = board | station(Side)

fn role_named(name: Str) -> Role? {
  if name == "board" { :board } else { :station(try Side.from_name(name)) }
}

pub fn read_tokens() -> config.Tokens {
  tokens = config.tokens_from_env("TOKENS")
  if tokens.names().any(name => role_named(name) is none) {
    fail config.exit_error(2, "each name in TOKENS has to be board, ground or spacecraft")
  }

  tokens
}

pub fn handle_connection(edit connection: listener.Connection, tokens: config.Tokens) {
  // A client is only served in the role that its token was issued for.
  claim before board.serve(_) {
    last auth_throttle.verify_token_text returned :valid(owner) and owner == "board"
  }

  claim before station.serve(_, side, _) {
    last auth_throttle.verify_token_text returned :valid(owner) and owner == side.name
  }

  connection.mark_idle()
  line = connection.read_line(words.max_line_size)
  greeting = words.split(line) catch _ { return connection.send("ERR unknown\n") }
  ["HELLO", token, ..] = greeting[..] else return connection.send("ERR unknown\n")
  name = match auth_throttle.verify_token_text(connection.socket, token, tokens) {
    :valid(owner) => owner
    :invalid => return connection.send("ERR token\n")
    :try_later => return connection.send("ERR busy\n")
  }

  // A client may wait for hours while the board deliberates. TCP keepalive drops a dead one.
  connection.idle_timeout = forever
  match role_named(name) else panic("read_tokens checked every name") {
    :board if greeting.size > 2 => connection.send("ERR unknown\n")
    :board => board.serve(edit connection)
    :station(side) => station.serve(edit connection, side, greeting[2..])
  }
}

pub fn send_goodbye(socket: net.Conn, reason: listener.EndReason) {
  match reason {
    :full => _ = Net.write(socket, "ERR busy\n")
    :too_long => _ = Net.write(socket, "ERR long\n")
    :draining | :idle | :stopped(_) | :closed | :aborted => {}
  }
}
