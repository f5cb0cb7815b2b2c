// What a finding has to say, going only by the record. Only claims use these.
part of fault

spec fn Fault.alarms(self) -> Filter {
  Filter { text: @alarm, after: @after, from: 0, until: @due }
}

spec fn Fault.commands(self, known: Int) -> Filter {
  Filter { text: @command, from: known, until: @due }
}

spec fn is_right_finding(finding: Finding, state: State, fault: Fault) -> Bool {
  sent = state.sent_by(fault.side)
  heard = finding.heard
    else return (every number: Int { not gets_through(sent, fault.alarms(), number) })
      and finding.missed == count_before(sent, fault.alarms(), sent.count() + 1)
      and finding.is_provisional == (state.clock < fault.due)

  Judgment { readiness, verdict } = heard.judgment
  heard.alarm.sender == fault.side
    and is_first_through(sent, fault.alarms(), heard.alarm.number)
    and finding.missed == count_before(sent, fault.alarms(), heard.alarm.number)
    and is_right_judgment(heard.judgment, state, heard.alarm, fault.size, fault.due, fault.decide)
    and finding.is_provisional == (state.clock < max(fault.due, readiness.known + fault.decide))
    and (heard.usable is not none) == (verdict is :in_time(_))
    and is_right_cause(heard.cause, heard.judgment, state, fault)
    and is_right_response(heard.response, state.sent_by(fault.side.other()), fault, readiness.known)
}

spec fn is_first(sent: Channel, filter: Filter, number: Int) -> Bool {
  is_attempt(sent, filter, number)
    and every earlier in 1..number { not is_attempt(sent, filter, earlier) }
}

spec fn is_first_through(sent: Channel, filter: Filter, number: Int) -> Bool {
  gets_through(sent, filter, number)
    and every earlier in 1..number { not gets_through(sent, filter, earlier) }
}

spec fn is_right_cause(given: Cause?, judgment: Judgment, state: State, fault: Fault) -> Bool {
  :too_late(latest) = judgment.verdict else return given is none
  cause = given else return false
  timeline = state.loaded() else return false
  (sent, known) = (state.sent_by(fault.side), judgment.readiness.known)
  ready = known + fault.decide
  every number: Int {
    if is_first(sent, fault.alarms(), number) and sent.frames.row(number) is some(first) {
      arrives = first.passage.arriving.last
      was_held_up = first.sent < first.passage.leaving.first
        and could_arrive_by(timeline, fault.side, first, latest)
      match cause {
        :link => latest < arrives and not was_held_up
        :alarm_queue => latest < arrives and was_held_up
        :lost_alarms => arrives <= latest < known
        :deciding => max(arrives, known) <= latest < ready
        :queue => max(arrives, ready) <= latest
      }
    }
  }
}

// Whether the rates and travel times alone could have brought the frame from its sending by `time`.
spec fn could_arrive_by(timeline: Timeline, sender: Side, frame: Frame, time: Time) -> Bool {
  any end: Time {
    carries(timeline.antenna(sender).rates, frame.size, frame.sent, end)
      and timeline.travel.arrival(end) <= time
  }
}

spec fn is_right_response(response: Response?, sent: Channel, fault: Fault, known: Int) -> Bool {
  commands = fault.commands(known)
  it = response else return every number: Int { not is_attempt(sent, commands, number) }
  frame = sent.frames.row(it.command.number) else return false
  it.command.sender == fault.side.other() and it.took == frame.sent - known and match it.outcome {
    :met | :late => is_first_through(sent, commands, it.command.number)
      and (it.outcome is :met) == (frame.passage.arriving.last <= fault.due)
    :lost => is_first(sent, commands, it.command.number)
      and every number: Int { not gets_through(sent, commands, number) }
  }
}
