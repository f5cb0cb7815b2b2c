// Compares all that the running relay sends with the slow model.
import random
import server/scenarios { close }
import ../main { advance, ask, hear, load, redial, restart, resume, with_relay }
import ../model { World, written }
import ../side { Side }

with scenarios

// Each station hears just the frames that have newly arrived, and then the time.
fn tick_with(edit world: World, micros: Int) {
  was = world.clock
  world.clock += micros
  advance(written(world.clock))
  for side in Side.all {
    expect hear(side.name)
      == if micros == 0 { "" } else { world.feed(side, has: world.received(side, was).size) }
  }
}

// The board is told that the sender knew just what its feed had given it.
fn send_with(edit world: World, side: Side, payload: Str) {
  world.send(side, payload)
  id = "{side.name}-{world.sent_by(side).size}"
  expect ask(side.name, "SEND {written(world.clock)} {payload}") == "OK {id}"
  expect hear(side.other().name) == ""
  expect ask("board", "KNEW {id}") == world.listing(world.received(side, world.clock))
  expect ask(side.name, "SENT") == world.own_listing(world.sent_by(side))
}

// A second client tries to resume from each of the other side's frames, and from one more.
fn resume_with(world: World, side: Side) {
  received = world.received(side, world.clock)
  for number in 1..=world.sent_by(side.other()).size + 1 {
    reply = resume("resumed", side.name, "{side.other().name}-{number}")
    close("resumed")
    expect reply == match received.find_where(frame => frame.number == number) {
      some(at) => world.welcome(side, has: at + 1)
      none => "ERR missing"
    }
  }
}

fn restart_with(world: World) {
  restart()
  for side in Side.all { expect redial(side.name) == world.welcome(side, has: 0) }
}

test "the feeds, resumed feeds, SENT and STATUS agree with the model, across restarts" (seed: u64) {
  with_relay(() => {
    var rng = random.new(seed)
    var world = model.random_world(edit rng)
    expect load(world.entries.join("\n")) == "OK"
    for _ in 0..16 {
      side = Side.all[rng.below(2)]
      tick_with(edit world, rng.below(3) * rng.below(8))
      send_with(edit world, side, model.random_payload(edit rng))
      if rng.below(8) == 0 { resume_with(world, side) }
      if rng.below(16) == 0 { restart_with(world) }
      expect ask("board", "STATUS") == world.status()
    }

    tick_with(edit world, 1_000)
    for side in Side.all { resume_with(world, side) }
    expect ask("board", "STATUS") == world.status()
  })
}
