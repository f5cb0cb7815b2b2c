// The board's questions. Unlike the stations, it sees every frame, and each one's fate in advance.
import ./channel { Frame, FrameId }
import ./fault { Fault, Response }
import ./link { FrameSize }
import ./listing { Entry, Page, Stage }
import ./reaction { Judgment, Verdict }
import ./search
import ./seconds { Time }
import ./side { Side }
import ./state { State }
import ./words

pub fn status(state: State) -> Text {
  counts = Side.all.map(side => "{side.name}={state.sent_by(side).frames.size()}").join(" ")
  arrivals = Side.all.filter_map(side => state.sent_by(side).next_arrival(state.clock))
  next: Text = if arrivals.min() is some(time) { seconds.format(time) } else { "none" }
  "OK clock={seconds.format(state.clock)} {counts} next={next}"
}

pub fn frames(state: State, sender: Side, after: Int?) -> Text {
  page = listing.page(limit => state.sent_by(sender).sent_after(after, limit))
  list_frames(sender, page, state.clock)
}

pub fn find(state: State, sender: Side, text: [u8], after: Int?) -> Text {
  page = listing.page(limit => search.containing(state.sent_by(sender), text, after, limit))
  list_frames(sender, page, state.clock)
}

pub fn frame(state: State, id: FrameId) -> Text {
  description = describe(id, state.frame(id), state.clock).line()
  "OK {description} payload={words.escape(state.sent_by(id.sender).payload(id.number))}"
}

pub fn knowledge(state: State, id: FrameId, after: Int?) -> Text {
  page = listing.page(limit => state.known_to_sender(id, after, limit))
  list_frames(id.sender.other(), page, state.clock)
}

pub fn latest_reply(state: State, id: FrameId, due: Time, size: FrameSize) -> Text {
  judgment = reaction.judge(state, id, size, due, decide: 0) else return "OK lost"
  Judgment { readiness, verdict } = judgment
  gap = match verdict {
    :in_time(latest) => "margin={seconds.format(latest - readiness.known)}"
    :too_late(latest) => "short={seconds.format(readiness.earliest - latest)}"
    :unreachable => return "OK unreachable"
  }

  "OK {word_for(verdict)} {times(judgment)} {gap}{mark(readiness.is_provisional)}"
}

// Lists the windows that begin after `after`.
pub fn windows(
  state: State,
  id: FrameId,
  due: Time,
  size: FrameSize,
  decide: Time,
  after: Time?,
) -> Text {
  chances = reaction.chances(state, id, size, due, decide) else return "OK 0"
  rest = chances.windows.filter(window => window.first > (after else -1))
  listing
    .page(limit => copy rest.first_items(limit))
    .reply(
      window => "first={seconds.format(window.first)} last={seconds.format(window.last)}",
      mark(chances.readiness.is_provisional),
    )
}

pub fn finding(state: State, asked: Fault) -> Text {
  found = fault.examine(state, asked)
  ending = mark(found.is_provisional)
  heard = found.heard else return "OK unheard missed={found.missed}{ending}"
  alarm = "alarm={heard.alarm} missed={found.missed}"
  var reply = "OK {word_for(heard.judgment.verdict)} {alarm} {times(heard.judgment)}"
  if heard.usable is some(usable) { reply.add(" usable={seconds.format(usable)}") }
  if heard.cause is some(cause) { reply.add(" cause={cause.name.replace("_", "-")}") }
  "{reply} response={describe_response(heard.response)}{ending}"
}

fn describe_response(response: Response?) -> Text {
  Response { outcome, command, took } = response else return "none"
  "{outcome.name} command={command} took={seconds.format(took)}"
}

table word_for(verdict: Verdict) -> Str {
  :in_time(_)  => "in-time"
  :too_late(_) => "too-late"
  :unreachable => "unreachable"
}

fn times(judgment: Judgment) -> Text {
  known = "known={seconds.format(judgment.readiness.known)}"
  :in_time(latest) | :too_late(latest) = judgment.verdict else return known
  "{known} earliest={seconds.format(judgment.readiness.earliest)} latest={seconds.format(latest)}"
}

fn mark(is_provisional: Bool) -> Str {
  if is_provisional { " provisional" } else { "" }
}

fn list_frames(sender: Side, page: Page<(Int, Frame)>, clock: Time) -> Text {
  page.reply(((number, each)) => describe(FrameId { sender, number }, each, clock).line())
}

fn describe(id: FrameId, described: Frame, clock: Time) -> Entry {
  listing.entry(id, described, stage_of(described, clock))
}

fn stage_of(described: Frame, clock: Time) -> Stage {
  match described.passage.fate {
    :lost_leaving => :lost_leaving
    :lost_arriving => :lost_arriving
    :delivered if described.is_received_by(clock) => :received
    :delivered if clock < described.passage.leaving.first => :queued
    :delivered => :in_flight
  }
}
