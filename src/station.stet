// The connection of a console or a simulator. It sends frames, may list those that its side has
// sent, and is given those that reach it.
import server/listener
import server/saved_state { Store }
import ./gateway
import ./link
import ./refusal { Refusal }
import ./replies
import ./seconds { Time }
import ./side { Side }
import ./state { State }
import ./view
import ./words

const max_send_size = 64 + 3 * link.max_frame_size  // Every byte of a payload may be escaped.

// `resume` is the rest of the greeting, which may name the last frame that the client has.
pub fn serve(edit connection: listener.Connection, side: Side, resume: [Str])
    uses network.io, tasks, Clock, Log, Random, Store {
  // A station reaches the record only through these, whatever methods it has.
  claim never uses Store except [
    gateway.clock,
    gateway.watch_clock,
    gateway.welcome,
    gateway.next_batch,
    gateway.frame_line,
    gateway.own_frames,
    gateway.send,
    gateway.wait_for_saves,
  ]

  // It reaches the frames and the timeline only through view.stet.
  claim never uses State.sent_by except [
    view.welcome,
    view.next_batch,
    view.frame_line,
    view.own_frames,
  ]
  claim never uses State.timeline except [view.own_frames, view.send]

  // It only asks, and only sends, as the side that it signed in as.
  claim before gateway.welcome(asker, _) { asker == side }
  claim before gateway.next_batch(asker, _, _) { asker == side }
  claim before gateway.frame_line(asker, _) { asker == side }
  claim before gateway.own_frames(asker, _) { asker == side }
  claim before gateway.send(sender, _, _, _) { sender == side }

  var last_given = words.cursor(words.optional(resume), side.other()) catch reason {
    return connection.send("ERR {reason.name}\n")
  }

  gateway.wait_for_saves()
  welcome = gateway.welcome(side, last_given) catch reason {
    return connection.send("ERR {reason.name}\n")
  }

  connection.send("{welcome}\n")
  var told: Time? = none, flushed = Clock.monotonic()
  loop {
    // Every frame arrives after it's sent, so there's only news when the clock has moved. The time
    // goes last, and a client that has read it has read all that arrived by then.
    clock = gateway.clock()
    if told != clock {
      give_frames(edit connection, side, clock, edit last_given)
      connection.send("CLOCK {seconds.format(clock)}\n")
      told = clock
    }

    news = gateway.watch_clock(clock) catch _ { fail listener.EndReason.aborted }

    connection.mark_idle()
    line = connection.read_line_or(max_send_size, news.key, () => news.is_due()) else continue
    if asks_for_list(line) and line.size > words.max_line_size { fail listener.EndReason.too_long }
    stays_open = replies.send(edit connection, edit flushed, () => respond(side, line))
    if not stays_open { return }
  }
}

// The record serves as every client's outbox, so a slow one holds up nobody and misses nothing.
fn give_frames(
  edit connection: listener.Connection,
  side: Side,
  clock: Time,
  edit last_given: Int?,
) {
  loop {
    batch = gateway.next_batch(side, clock, last_given) catch _ {
      panic("a frame that was received stays received")
    }

    if batch.is_empty() { return }

    for number in batch {
      line = gateway.frame_line(side, number) catch _ {
        panic("a frame that was received stays received")
      }

      connection.send("{line}\n")
      last_given = number
    }
  }
}

// A line that's neither SENT nor SEND is refused by `send_frame`.
fn respond(side: Side, line: [u8]) -> Text {
  if asks_for_list(line) { list_sent(side, line) } else { send_frame(side, line) }
}

fn asks_for_list(line: [u8]) -> Bool { line.words().first() == "SENT" }

// The list is one reply, so none of the relay's own lines can come inside it.
fn list_sent(side: Side, line: [u8]) -> Text {
  // Asking only reads the record, so it can't change it or use any quota.
  claim never uses Store except [Store.state]

  request = words.split(line)
  after = words.cursor(words.optional(request[1..]), side)
  gateway.own_frames(side, after).reply(entry => entry.line())
}

fn send_frame(side: Side, line: [u8]) -> Text {
  arguments = line.strip_prefix("SEND ") else fail Refusal.unknown
  (named, rest) = cut_id(arguments, side)
  (time, escaped) = rest.cut(' ')
  payload = words.payload(escaped else fail Refusal.unknown)
  now = words.time(time.utf8_lossy())
  gateway.send(side, now, payload, named)
}

// Takes off the id that may come first. An id has a hyphen, and a time never does.
fn cut_id(arguments: [u8], side: Side) -> (Int?, [u8]) {
  (first, rest) = arguments.cut(' ')
  if not first.has('-') { return (none, arguments) }
  (words.frame_number(first.utf8_lossy(), side), rest else fail Refusal.unknown)
}
