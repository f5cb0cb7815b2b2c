// Compares the board's reports with a slow model, in a world so short that the model can try every
// microsecond. The model is written from the rules' words, and calls none of the relay's code.
import random
import ./channel { FrameId }
import ./reports
import ./side { Side }
import ./state { State }
import ./timeline_text

const horizon = 120

// Each list has a value for every microsecond.
data Antenna { bits_per_second: List<Int>, is_out: List<Bool> }
data Sent { sender: Side, number: Int, sent: Int, size: Int, flight: Flight }
data Flight { leaves: Int, left: Int, arrives: Int, is_lost: Bool }
type World { travel: List<Int>, antennas: List<Antenna>, entries: List<Text>, log: List<Sent> = [] }

fn written(micros: Int) -> Text {
  var text = "0.{micros.zero_pad(6)}"
  while text.ends_with("0") { _ = text.pop() }
  if micros == 0 { "0" } else { text }
}

fn random_world(edit rng: random.Rng) -> World {
  var world = World { travel: [], antennas: [], entries: [] }
  (first, turn) = (rng.below(20), 1 + rng.below(60))
  last = max(first - turn, rng.below(30))
  world.entries = ["TRAVEL 0 {written(first)}", "TRAVEL {written(turn)} {written(last)}"]
  world.travel = List.filled_by(8 * horizon, t => {
    if t >= turn { last } else { (first * (turn - t) + last * t).ceil_div(turn) }
  })

  for side in Side.all {
    var antenna = Antenna { bits_per_second: [], is_out: List.filled(8 * horizon, false) }
    var rate = 0
    for t in 0..8 * horizon {
      if t == 0 or (t < horizon and rng.below(30) == 0) {
        rate = (1 + rng.below(12)) * 1_000_000
        world.entries.push("RATE {side.name} {written(t)} {rate}")
      }

      antenna.bits_per_second.push(rate)
    }

    for _ in 0..rng.below(4) {
      (from, length) = (rng.below(horizon), 1 + rng.below(15))
      world.entries.push("OUTAGE {side.name} {written(from)} {written(from + length)}")
      for t in from..from + length { antenna.is_out[t] = true }
    }

    world.antennas.push(antenna)
  }

  rng.shuffle(edit world.entries)
  world
}

fn World.fly(self, sender: Side, leaves: Int, size: Int) -> Flight {
  (near, far) = (@antennas[Int(sender)], @antennas[1 - Int(sender)])
  var left = leaves
  while (left - leaves) * near.bits_per_second[leaves] < size * 8_000_000 { left += 1 }

  (first_arrives, arrives) = (leaves + @travel[leaves], left + @travel[left])
  is_lost =
    near.is_out[leaves..left + 1].has(true) or far.is_out[first_arrives..arrives + 1].has(true)
  Flight { leaves, left, arrives, is_lost }
}

// The first moment from `time` at which a side is done with what it sent before `cutoff`.
fn World.free_at(self, sender: Side, time: Int, cutoff: Int) -> Int {
  var free = time
  for frame in @log {
    if frame.sender == sender and frame.sent < cutoff { free = max(free, frame.flight.left) }
  }

  free
}

fn World.send(edit self, sender: Side, now: Int, size: Int) {
  number = 1 + @log.count(frame => frame.sender == sender)
  flight = @fly(sender, @free_at(sender, now, now + 1), size)
  @log.push(Sent { sender, number, sent: now, size, flight })
}

fn World.knowledge(self, asked: Sent) -> Text {
  known = @log.filter(frame => {
    frame.sender != asked.sender and not frame.flight.is_lost and frame.flight.arrives <= asked.sent
  })

  var reply = "OK {known.size}"
  for frame in known { reply.add("\n{times_of(frame)} state=received") }
  reply
}

fn times_of(frame: Sent) -> Text {
  (leaves, arrives) = (written(frame.flight.leaves), written(frame.flight.arrives))
  times = "sent={written(frame.sent)} leaves={leaves} arrives={arrives}"
  "{frame.sender.name}-{frame.number} {times} bytes={frame.size}"
}

fn World.latest_reply(self, asked: Sent, due: Int, size: Int) -> Text {
  if asked.flight.is_lost { return "OK lost" }

  replier = Side.all[1 - Int(asked.sender)]
  var chances = List<Int>()
  for leaves in 0..=due {
    flight = @fly(replier, leaves, size)
    if not flight.is_lost and flight.arrives <= due { chances.push(leaves) }
  }

  latest = chances.last() else return "OK unreachable"
  known = asked.flight.arrives
  earliest = @free_at(replier, known, known)
  times = "known={written(known)} earliest={written(earliest)} latest={written(latest)}"
  if latest < earliest {
    return "OK too-late {times} short={written(earliest - latest)}"
  }

  "OK in-time {times} margin={written(latest - known)}"
}

test "the reports agree with the model" (seed: u64) {
  var rng = random.new(seed), state = State.new(), now = 0
  var world = random_world(edit rng)
  state.load(timeline_text.parse(world.entries))
  for _ in 0..16 {
    now += rng.below(3) * rng.below(8)
    (sender, size) = (Side.all[rng.below(2)], 1 + rng.below(3))
    state.advance(now)
    _ = state.send(sender, now, List.filled(size, u8(0)))
    world.send(sender, now, size)
  }

  for frame in world.log {
    id = FrameId { sender: frame.sender, number: frame.number }
    report = reports.frame(state, id)
    expect report.starts_with("OK {times_of(frame)} ")
    expect report.contains("state=lost") == frame.flight.is_lost
    expect reports.knowledge(state, id, none) == world.knowledge(frame)

    (due, size) = (rng.below(horizon), 1 + rng.below(3))
    expect reports.latest_reply(state, id, due, size) == world.latest_reply(frame, due, size)
  }
}
