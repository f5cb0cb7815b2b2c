// Turns the outcome of a request into its reply, in the same way for every kind of client.
import error
import server/listener
import ./refusal { Refusal }

// Sends what `respond` returns, or why it failed. Returns whether the connection may stay open.
pub fn send(
  edit connection: listener.Connection,
  respond: fn() -> Text fails Refusal | error.Error,
) -> Bool {
  reply = respond() catch e {
    match e {
      Refusal(reason) => {
        connection.send("ERR {reason.name}\n")

        // The client may be speaking another protocol, so its later lines mustn't run as commands.
        return reason is not :unknown
      }
      error.Error(failure) => {
        Log.line("can't save a change: {failure}")
        connection.send("ERR down\n")
        return false
      }
    }
  }

  connection.send("{reply}\n")
  true
}
