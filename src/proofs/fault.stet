// What follows from the claims in fault.stet. None of this runs.
part of fault

// Rule 10 of NOTES.md, for FAULT.
pub proof fn final_finding_stands(before: State, after: State, fault: Fault) {
  require before.is_valid(), after.is_valid(), after.continues(before)
  claim if examine(before, fault) returns finding
      and not finding.is_provisional
      and examine(after, fault) returns later {
    later == finding
  }

  if examine(before, fault) returns finding and not finding.is_provisional {
    (side, replier) = (fault.side, fault.side.other())
    search.attempts_stand(before.sent_by(side), after.sent_by(side), before.clock, fault.alarms())
    if finding.heard is some(heard) {
      prove after.loaded() == before.loaded()
      reaction.final_judgment_stands(
        before, after, heard.alarm, fault.size, fault.due, fault.decide,
      )
      commands = fault.commands(heard.judgment.readiness.known)
      search.attempts_stand(before.sent_by(replier), after.sent_by(replier), before.clock, commands)
    }
  }
}
