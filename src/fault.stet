// Judges a fault, from its first alarm to the command that was really sent.
part fault_rules, proofs/fault

import ./channel { Channel, Frame, FrameId, Payload }
import ./link { FrameSize }
import ./reaction { is_right_judgment, Judgment, Readiness }
import ./search { Attempt, count_before, Filter, gets_through, is_attempt }
import ./seconds { Time }
import ./side { Side }
import ./state { State }
import ./timeline { Timeline }
import ./transmission { carries }

// `side` sends the alarms. If there's an `after`, only its frames with a higher number count. The
// other side takes `decide` to settle on a reply of `size` bytes.
pub data Fault {
  side: Side,
  after: Int?,
  alarm: Payload,
  command: Payload,
  due: Time,
  size: FrameSize,
  decide: Time,
}

// `missed` counts the alarms that were lost before one got through. If none did, `heard` is none.
pub data Finding { missed: Size, heard: Heard?, is_provisional: Bool }

// The first alarm that isn't lost. `usable` is there if its verdict is `in_time`, and `cause` if
// that's `too_late`.
pub data Heard {
  alarm: FrameId,
  judgment: Judgment,
  usable: Int?,
  cause: Cause?,
  response: Response?,
}

pub type Cause =
  | link         // The very first alarm came too late, and no wait of its own explains that.
  | alarm_queue  // It would have come in time, but waited for its own transmitter.
  | lost_alarms  // It would have come in time, but was lost.
  | deciding     // An alarm came in time, but left too little to decide.
  | queue        // The replier was ready, but its transmitter was busy.

// `took` is from the alarm's arrival to the command's sending.
pub data Response { outcome: Outcome, command: FrameId, took: Int }

pub type Outcome = met | late | lost

pub fn examine(state: State, fault: Fault) -> Finding {
  claim if state.is_valid() { succeeds and is_right_finding(result, state, fault) }

  // `usable` adds up the same windows that WINDOWS lists.
  claim if succeeds and result.heard is some(heard) and heard.judgment.verdict is :in_time(_) {
    reaction.chances(state, heard.alarm, fault.size, fault.due, fault.decide) returns some(chances)
      and heard.usable == chances.windows.sum(window => window.last - window.first)
  }

  // An earlier fault's alarm is never judged in place of this one's.
  claim if succeeds and result.heard is some(heard) { heard.alarm.number > (fault.after else 0) }

  // Nobody is credited with answering an alarm that hadn't reached them, or with a command that
  // wasn't there by the deadline.
  claim if succeeds and result.heard is some(heard) and heard.response is some(response) {
    commands = state.sent_by(fault.side.other())
    commands.frames.row(response.command.number) is some(command)
      and state.sent_by(fault.side).received(heard.alarm.number, command.sent) is not none
      and (response.outcome is :met)
        == (commands.received(response.command.number, fault.due) is not none)
  }

  filter = Filter { text: fault.alarm, after: fault.after, from: 0, until: fault.due }
  alarms = search.attempts(state.sent_by(fault.side), filter)
  is_open = state.clock < fault.due
  heard = alarms.first_delivered
    else return Finding { missed: alarms.missed, heard: none, is_provisional: is_open }

  alarm = FrameId { sender: fault.side, number: heard.number }
  judgment = reaction.judge(state, alarm, fault.size, fault.due, fault.decide)
    else panic("an alarm that gets through isn't lost")
  first = alarms.first else panic("an alarm that gets through is an alarm")

  (timeline, readiness) = (state.timeline(), judgment.readiness)
  var usable: Int? = none, cause: Cause? = none
  match judgment.verdict {
    :in_time(_) => usable = usable_time(timeline, fault, readiness)
    :too_late(latest) => cause = cause_of(timeline, fault, first.frame, readiness, latest)
    :unreachable => {}
  }

  response = response_to(state.sent_by(readiness.replier), fault, readiness.known)
  Finding {
    missed: alarms.missed,
    heard: Heard { alarm, judgment, usable, cause, response },
    is_provisional: is_open or readiness.is_provisional,
  }
}

fn usable_time(timeline: Timeline, fault: Fault, readiness: Readiness) -> Int {
  readiness.windows(timeline, fault.size, fault.due).sum(window => window.last - window.first)
}

// `first` is the very first alarm, lost or not.
fn cause_of(
  timeline: Timeline,
  fault: Fault,
  first: Frame,
  readiness: Readiness,
  latest: Time,
) -> Cause {
  if latest < first.passage.arriving.last {
    if waited_too_long(timeline, fault.side, first, latest) { :alarm_queue } else { :link }
  } else if latest < readiness.known {
    :lost_alarms
  } else if latest < readiness.ready {
    :deciding
  } else {
    :queue
  }
}

// Whether a frame waited for its transmitter, and would have arrived by `time`, lost or not, had it
// left at once.
fn waited_too_long(timeline: Timeline, sender: Side, frame: Frame, time: Time) -> Bool {
  claim result
    == (frame.sent < frame.passage.leaving.first and could_arrive_by(timeline, sender, frame, time))

  // An older relay may have given a frame that didn't wait a later arrival than today's rules do.
  if frame.passage.leaving.first <= frame.sent { return false }

  passage = link.cross(timeline, sender, frame.sent, frame.size) else return false
  prove every end: Time {
    if end >= passage.leaving.last { timeline.travel.arrival(end) >= passage.arriving.last }
  } by {
    if end >= passage.leaving.last { timeline.travel.nothing_overtakes(passage.leaving.last, end) }
  }

  passage.arriving.last <= time
}

// `sent` is the replier's frames. A command that it sent before `known` can't have been a response.
fn response_to(sent: Channel, fault: Fault, known: Int) -> Response? {
  claim if sent.is_in_order() { is_right_response(result, sent, fault, known) }

  commands = search.attempts(sent, Filter { text: fault.command, from: known, until: fault.due })
  Attempt { number, frame } = try (commands.first_delivered else commands.first)
  outcome: Outcome = if frame.passage.fate is not :delivered {
    :lost
  } else if frame.is_received_by(fault.due) {
    :met
  } else {
    :late
  }

  command = FrameId { sender: fault.side.other(), number }
  Response { outcome, command, took: frame.sent - known }
}
