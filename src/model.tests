// A slow model of the relay, in a world so short that it can try every microsecond. The model is
// written from the rules' words, and calls none of the relay's code. agreement.tests compares the
// relay's functions with it, and scenes/against_model.tests compares what the running relay sends.
import random
import ./fault { Fault }
import ./side { Side }

pub const horizon = 120

// Each list has a value for every microsecond.
data Antenna { microbits_per_second: List<Int>, is_out: List<Bool> }
pub data Sent { sender: Side, number: Int, sent: Int, payload: Text, flight: Flight }
pub data Flight { leaves: Int, left: Int, arrives: Int, loss: Loss? }
pub type Loss = leaving | arriving

pub type World {
  travel: List<Int> = [],
  antennas: List<Antenna> = [],
  pub entries: List<Text> = [],
  pub clock: Int = 0,
  pub readonly log: List<Sent> = [],
}

pub fn written(micros: Int) -> Text {
  var text = "0.{micros.zero_pad(6)}"
  while text.ends_with("0") { _ = text.pop() }
  if micros == 0 { "0" } else { text }
}

// ## Frames

fn World.fly(self, sender: Side, leaves: Int, size: Int) -> Flight {
  (near, far) = (@antennas[Int(sender)], @antennas[1 - Int(sender)])
  var left = leaves, carried = 0
  while carried < size * 8_000_000_000_000 {
    carried += near.microbits_per_second[left]
    left += 1
  }

  (first_arrives, arrives) = (leaves + @travel[leaves], left + @travel[left])
  var loss: Loss? = none
  if far.is_out[first_arrives..arrives + 1].has(true) { loss = :arriving }
  if near.is_out[leaves..left + 1].has(true) { loss = :leaving }
  Flight { leaves, left, arrives, loss }
}

// The first moment from `time` at which a side is done with what it sent before `cutoff`.
fn World.free_at(self, sender: Side, time: Int, cutoff: Int) -> Int {
  var free = time
  for frame in @log {
    if frame.sender == sender and frame.sent < cutoff { free = max(free, frame.flight.left) }
  }

  free
}

pub fn World.sent_by(self, sender: Side) -> List<Sent> {
  @log.filter(frame => frame.sender == sender)
}

pub fn World.send(edit self, sender: Side, payload: Str) {
  flight = @fly(sender, @free_at(sender, @clock, @clock + 1), payload.size)
  @log.push(Sent { sender, number: 1 + @sent_by(sender).size, sent: @clock, payload, flight })
}

// The frames that had reached a side by `time`. None overtakes another, so the log has their order.
pub fn World.received(self, side: Side, time: Int) -> List<Sent> {
  @log.filter(frame => {
    frame.sender != side and frame.flight.loss is none and frame.flight.arrives <= time
  })
}

pub fn Sent.id(self) -> Text { "{@sender.name}-{@number}" }

// ## A station's feed

// What a station is given now, if it already has this many frames.
pub fn World.feed(self, side: Side, has: Int) -> Text {
  var lines = ""
  for frame in @received(side, @clock)[has..] {
    lines.add("FRAME {frame.id()} {written(frame.flight.arrives)} {frame.payload}\n")
  }

  "{lines}CLOCK {written(@clock)}"
}

pub fn World.welcome(self, side: Side, has: Int) -> Text {
  "OK {side.name} sent={@sent_by(side).size}\n{@feed(side, has)}"
}

// ## The board's reports

fn World.stage(self, flight: Flight) -> Text {
  if flight.loss is some(loss) { return "lost-{loss.name}" }
  if @clock < flight.leaves { return "queued" }
  if @clock < flight.arrives { "in-flight" } else { "received" }
}

pub fn World.describe(self, frame: Sent) -> Text {
  (leaves, arrives) = (written(frame.flight.leaves), written(frame.flight.arrives))
  times = "sent={written(frame.sent)} leaves={leaves} arrives={arrives}"
  "{frame.id()} {times} bytes={frame.payload.size} state={@stage(frame.flight)}"
}

pub fn World.listing(self, frames: [Sent]) -> Text {
  var reply = "OK {frames.size}"
  for frame in frames { reply.add("\n{@describe(frame)}") }
  reply
}

// What SENT gives: the board's list, as it would be if the far antenna never failed and the near
// one never did after the clock, and with no word of a frame's being received.
pub fn World.own_listing(self, frames: [Sent]) -> Text {
  var seen = copy frames
  for edit frame in seen {
    near = @antennas[Int(frame.sender)]
    frame.flight.loss = none
    for moment in frame.flight.leaves..=frame.flight.left {
      if moment <= @clock and near.is_out[moment] { frame.flight.loss = :leaving }
    }
  }

  @listing(seen).replace("state=received", "state=unknown")
}

pub fn World.status(self) -> Text {
  coming = @log.filter(frame => frame.flight.loss is none and frame.flight.arrives > @clock)
  next = coming.map(frame => frame.flight.arrives).min().map(time => written(time)) else "none"
  counts = "ground={@sent_by(:ground).size} spacecraft={@sent_by(:spacecraft).size}"
  "OK clock={written(@clock)} {counts} next={next}"
}

pub fn World.containing(self, sender: Side, text: Str) -> List<Sent> {
  @sent_by(sender).filter(frame => frame.payload.contains(text))
}

// Every moment at which a reply to this frame could leave and meet the deadline.
fn World.chances(self, asked: Sent, due: Int, size: Int) -> List<Int> {
  replier = Side.all[1 - Int(asked.sender)]
  var chances = List<Int>()
  for leaves in 0..=due {
    flight = @fly(replier, leaves, size)
    if flight.loss is none and flight.arrives <= due { chances.push(leaves) }
  }

  chances
}

fn World.earliest(self, asked: Sent, decide: Int) -> Int {
  ready = asked.flight.arrives + decide
  @free_at(Side.all[1 - Int(asked.sender)], ready, ready)
}

pub fn World.latest_reply(self, asked: Sent, due: Int, size: Int) -> Text {
  if asked.flight.loss is not none { return "OK lost" }

  latest = @chances(asked, due, size).last() else return "OK unreachable"
  known = asked.flight.arrives
  earliest = @earliest(asked, 0)
  times = "known={written(known)} earliest={written(earliest)} latest={written(latest)}"
  mark = if known > @clock { " provisional" } else { "" }
  if latest < earliest {
    return "OK too-late {times} short={written(earliest - latest)}{mark}"
  }

  "OK in-time {times} margin={written(latest - known)}{mark}"
}

// The first and last moments of each unbroken run of chances.
fn World.runs(self, asked: Sent, due: Int, size: Int, decide: Int) -> List<(Int, Int)> {
  earliest = @earliest(asked, decide)
  chances = @chances(asked, due, size).filter(moment => moment >= earliest)
  firsts = chances.filter(moment => not chances.has(moment - 1))
  lasts = chances.filter(moment => not chances.has(moment + 1))
  List.filled_by(firsts.size, i => (firsts[i], lasts[i]))
}

pub fn World.windows(self, asked: Sent, due: Int, size: Int, decide: Int, after: Int?) -> Text {
  if asked.flight.loss is not none { return "OK 0" }

  var runs = @runs(asked, due, size, decide)
  if after is some(time) { runs.retain(run => run.0 > time) }
  var reply = "OK {runs.size}"
  if asked.flight.arrives + decide > @clock { reply.add(" provisional") }
  for (first, last) in runs { reply.add("\nfirst={written(first)} last={written(last)}") }
  reply
}

// ## Faults

fn World.verdict(self, asked: Fault, first: Sent, judged: Sent) -> (Text, Text) {
  latest = @chances(judged, asked.due, asked.size).last() else return ("unreachable", "")
  times = " earliest={written(@earliest(judged, asked.decide))} latest={written(latest)}"
  runs = @runs(judged, asked.due, asked.size, asked.decide)
  if runs.size > 0 {
    return ("in-time", "{times} usable={written(runs.sum(run => run.1 - run.0))}")
  }

  var cause = "queue"
  if latest < judged.flight.arrives + asked.decide { cause = "deciding" }
  if latest < judged.flight.arrives { cause = "lost-alarms" }
  if latest < first.flight.arrives {
    unhindered = @fly(first.sender, first.sent, first.payload.size)
    has_waited = first.flight.leaves > first.sent
    cause = if has_waited and unhindered.arrives <= latest { "alarm-queue" } else { "link" }
  }

  ("too-late", "{times} cause={cause}")
}

// A command only counts if its sender had been given the alarm.
fn World.response(self, asked: Fault, judged: Sent) -> Text {
  replier = Side.all[1 - Int(asked.side)]
  commands = @containing(replier, asked.command.utf8_lossy())
    .filter(frame => frame.sent < asked.due and @received(replier, frame.sent).has(judged))
  command = commands.first_where(frame => frame.flight.loss is none)
    else commands.first()
    else return "none"
  var outcome = if command.flight.arrives <= asked.due { "met" } else { "late" }
  if command.flight.loss is not none { outcome = "lost" }
  "{outcome} command={command.id()} took={written(command.sent - judged.flight.arrives)}"
}

pub fn World.finding(self, asked: Fault) -> Text {
  alarms = @containing(asked.side, asked.alarm.utf8_lossy())
    .filter(frame => frame.number > (asked.after else 0) and frame.sent < asked.due)
  var mark = if @clock < asked.due { " provisional" } else { "" }
  missed = alarms.find_where(frame => frame.flight.loss is none)
    else return "OK unheard missed={alarms.size}{mark}"

  judged = alarms[missed]
  if @clock < judged.flight.arrives + asked.decide { mark = " provisional" }
  (verdict, details) = @verdict(asked, alarms[0], judged)
  alarm = "alarm={judged.id()} missed={missed} known={written(judged.flight.arrives)}"
  "OK {verdict} {alarm}{details} response={@response(asked, judged)}{mark}"
}

// ## Random worlds

// Draws from one to eight TRAVEL entries. Travel time often falls as fast as it may, so that frames
// arrive together.
fn World.draw_travel(edit self, edit rng: random.Rng) {
  var from = rng.below(20)
  @entries.push("TRAVEL 0 {written(from)}")
  for _ in 0..rng.below(8) {
    length = 1 + rng.below(30)
    to = max(from - length, if rng.below(3) == 0 { 0 } else { rng.below(30) })
    for t in 0..length {
      @travel.push((from * (length - t) + to * t).ceil_div(length))
    }

    @entries.push("TRAVEL {written(@travel.size)} {written(to)}")
    from = to
  }

  @travel.grow_to(8 * horizon, from)
}

// It's a whole number of bits each microsecond, or a microbit a second off that. So the last
// decimal place often decides in which microsecond a frame ends.
fn random_rate(edit rng: random.Rng) -> Int {
  (1 + rng.below(12)) * 1_000_000_000_000 + [0, 0, 1, -1][rng.below(4)]
}

pub fn random_world(edit rng: random.Rng) -> World {
  var world = World {}
  world.draw_travel(edit rng)
  for side in Side.all {
    var antenna = Antenna { microbits_per_second: [], is_out: List.filled(8 * horizon, false) }
    var rate = 0
    steadiness = [2, 30][rng.below(2)]  // Some rates change many times within a frame.
    for t in 0..8 * horizon {
      if t == 0 or (t < horizon and rng.below(steadiness) == 0) {
        rate = random_rate(edit rng)
        bits_per_second = "{rate / 1_000_000}.{(rate % 1_000_000).zero_pad(6)}"
        world.entries.push("RATE {side.name} {written(t)} {bits_per_second}")
      }

      antenna.microbits_per_second.push(rate)
    }

    for _ in 0..rng.below(4) {
      (from, length) = (rng.below(horizon), 1 + rng.below(15))
      world.entries.push("OUTAGE {side.name} {written(from)} {written(from + length)}")
      for t in from..from + length { antenna.is_out[t] = true }
    }

    world.antennas.push(antenna)
  }

  rng.shuffle(edit world.entries)
  world
}

pub fn random_payload(edit rng: random.Rng) -> Text {
  "{100 + rng.below(900)}".first_bytes(1 + rng.below(3))
}

// Payloads and texts have only two letters, so that most frames match.
pub fn random_letters(edit rng: random.Rng, most: Int) -> Text {
  List.filled_by(1 + rng.below(most), _ => ["a", "b"][rng.below(2)]).join("")
}

pub fn random_fault(edit rng: random.Rng) -> Fault {
  Fault {
    side: Side.all[rng.below(2)],
    after: [none, some(rng.below(14))][rng.below(2)],
    alarm: copy random_letters(edit rng, 2).bytes,
    command: copy random_letters(edit rng, 2).bytes,
    due: rng.below(horizon),
    size: 1 + rng.below(3),
    decide: rng.below(3) * rng.below(12),
  }
}
