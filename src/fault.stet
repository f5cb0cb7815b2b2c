// Judges a fault, from its first alarm to the command that was really sent.
part fault_rules, proofs/fault

import ./channel { Channel, Frame, FrameId, Payload }
import ./deadline { covers, meets }
import ./link { FrameSize }
import ./reaction { can_leave, Chances }
import ./search { Attempt, count_before, Filter, gets_through, is_attempt }
import ./seconds { Time }
import ./side { Side }
import ./state { State }
import ./timeline { Timeline }
import ./transmission { carries }

// `side` sends the alarms. If there's an `after`, only its frames with a higher number count. The
// other side takes `decide` to settle on a reply of `size` bytes.
pub data Fault {
  side: Side,
  after: Int?,
  alarm: Payload,
  command: Payload,
  due: Time,
  size: FrameSize,
  decide: Time,
}

// `missed` counts the alarms that were lost before one got through. If none did, `heard` is none.
pub data Finding { missed: Size, heard: Heard?, is_provisional: Bool }

// The first alarm that isn't lost, which arrives at `known`.
pub data Heard { alarm: FrameId, known: Int, verdict: Verdict, response: Response? }

pub type Verdict = in_time(InTime) | too_late(TooLate) | unreachable

pub data InTime { earliest: Int, latest: Time, usable: Int }
pub data TooLate { earliest: Int, latest: Time, cause: Cause }

pub type Cause =
  | link         // Even the very first alarm would have come too late, had it left at once.
  | alarm_queue  // It would have come in time, but waited for its own transmitter.
  | lost_alarms  // It would have come in time, but was lost.
  | deciding     // An alarm came in time, but left too little to decide.
  | queue        // The replier was ready, but its transmitter was busy.

// `took` is from the alarm's arrival to the command's sending.
pub data Response { outcome: Outcome, command: FrameId, took: Int }

pub type Outcome = met | late | lost

pub fn judge(state: State, fault: Fault) -> Finding {
  claim if state.is_valid() { succeeds and is_right(result, state, fault) }

  // `usable` adds up the same windows that WINDOWS lists.
  claim if succeeds and result.heard is some(heard) and heard.verdict is :in_time(it) {
    reaction.chances(state, heard.alarm, fault.size, fault.due, fault.decide) returns some(chances)
      and it.usable == chances.windows.sum(window => window.last - window.first)
  }

  // An earlier fault's alarm is never judged in place of this one's.
  claim if succeeds and result.heard is some(heard) { heard.alarm.number > (fault.after else 0) }

  // Nobody is credited with answering an alarm that hadn't reached them, or with a command that
  // wasn't there by the deadline.
  claim if succeeds and result.heard is some(heard) and heard.response is some(response) {
    commands = state.sent_by(fault.side.other())
    commands.frames.row(response.command.number) is some(command)
      and state.sent_by(fault.side).received(heard.alarm.number, command.sent) is not none
      and (response.outcome is :met)
        == (commands.received(response.command.number, fault.due) is not none)
  }

  filter = Filter { text: fault.alarm, after: fault.after, from: 0, until: fault.due }
  alarms = search.attempts(state.sent_by(fault.side), filter)
  is_open = state.clock < fault.due
  heard = alarms.first_delivered
    else return Finding { missed: alarms.missed, heard: none, is_provisional: is_open }

  alarm = FrameId { sender: fault.side, number: heard.number }
  chances = reaction.chances(state, alarm, fault.size, fault.due, fault.decide)
    else panic("an alarm that gets through isn't lost")
  first = alarms.first else panic("an alarm that gets through is an alarm")

  replier = fault.side.other()
  known = heard.frame.passage.arriving.last
  latest = deadline.latest_departure(state.timeline(), replier, fault.size, fault.due)

  // There's a window just when the last chance isn't before `earliest`.
  prove if chances.windows.first() is some(window) { covers(chances.windows, window.first) }
  prove if state.is_valid() {
    (chances.windows.size > 0) == (latest is some(moment) and moment >= chances.readiness.earliest)
  }

  without_wait = arrival_without_wait(state.timeline(), fault.side, first.frame)
  verdict = weigh(chances, latest, first.frame.passage.arriving.last, without_wait, known)
  response = response_to(state.sent_by(replier), fault, known)
  Finding {
    missed: alarms.missed,
    heard: Heard { alarm, known, verdict, response },
    is_provisional: is_open or chances.readiness.is_provisional,
  }
}

// Returns when a frame that waited for its transmitter would have arrived, lost or not, had it left
// at once. One that didn't wait gives none, since an older relay may have given it another time.
fn arrival_without_wait(timeline: Timeline, sender: Side, frame: Frame) -> Int? {
  claim every time: Time {
    (result is some(arrival) and arrival <= time)
      == (frame.sent < frame.passage.leaving.first
        and could_arrive_by(timeline, sender, frame, time))
  }

  if frame.passage.leaving.first <= frame.sent { return none }

  passage = try link.cross(timeline, sender, frame.sent, frame.size)
  prove every end: Time {
    if end >= passage.leaving.last { timeline.travel.arrival(end) >= passage.arriving.last }
  } by {
    if end >= passage.leaving.last { timeline.travel.nothing_overtakes(passage.leaving.last, end) }
  }

  passage.arriving.last
}

// `first_arrives` is when the very first alarm arrives, or would have if it weren't lost.
// `without_wait` is about the same alarm.
fn weigh(
  chances: Chances,
  last_chance: Time?,
  first_arrives: Int,
  without_wait: Int?,
  known: Int,
) -> Verdict {
  latest = last_chance else return :unreachable
  earliest = chances.readiness.earliest
  if not chances.windows.is_empty() {
    usable = chances.windows.sum(window => window.last - window.first)
    return :in_time(InTime { earliest, latest, usable })
  }

  cause: Cause = if latest < first_arrives {
    if without_wait is some(arrival) and arrival <= latest { :alarm_queue } else { :link }
  } else if latest < known {
    :lost_alarms
  } else if latest < chances.readiness.ready {
    :deciding
  } else {
    :queue
  }

  :too_late(TooLate { earliest, latest, cause })
}

// `sent` is the replier's frames. A command that it sent before `known` can't have been a response.
fn response_to(sent: Channel, fault: Fault, known: Int) -> Response? {
  claim if sent.is_in_order() { is_right_response(result, sent, fault, known) }

  commands = search.attempts(sent, Filter { text: fault.command, from: known, until: fault.due })
  Attempt { number, frame } = try (commands.first_delivered else commands.first)
  outcome: Outcome = if frame.passage.fate is not :delivered {
    :lost
  } else if frame.is_received_by(fault.due) {
    :met
  } else {
    :late
  }

  command = FrameId { sender: fault.side.other(), number }
  Response { outcome, command, took: frame.sent - known }
}
