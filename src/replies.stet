// Turns the outcome of a request into its reply, in the same way for every kind of client.
import error
import server/listener
import ./refusal { Refusal }

// While more requests are waiting, the listener holds replies back to send them together. That
// makes a burst of small requests fast, but it only goes by their size, and not by how long they've
// waited.
const flush_interval = 100ms

// Sends what `respond` returns, or why it failed. Returns whether the connection may stay open.
// `flushed` is when this last sent all that was held back, and belongs to the connection.
pub fn send(
  edit connection: listener.Connection,
  edit flushed: MonotonicTime,
  respond: fn() -> Text fails Refusal | error.Error,
) -> Bool {
  (reply, stays_open) = reply_from(respond)
  connection.send("{reply}\n")
  if Clock.monotonic() - flushed >= flush_interval {
    connection.flush()
    flushed = Clock.monotonic()
  }

  stays_open
}

fn reply_from(respond: fn() -> Text fails Refusal | error.Error) -> (Text, Bool) {
  reply = respond() catch e {
    match e {
      // The client may be speaking another protocol, so its later lines mustn't run as commands.
      Refusal(reason) => return ("ERR {reason.name}", reason is not :unknown)
      error.Error(failure) => {
        Log.line("can't save a change: {failure}")
        return ("ERR down", false)
      }
    }
  }

  (reply, true)
}
