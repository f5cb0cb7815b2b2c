// These tests break each rule in `State.rules` on purpose, which the commands never do.
import ./samples { at, link_with }

// Returns whether the rules allow this edit, once the ground has sent a frame at 5 seconds.
fn is_allowed(make_edit: fn(edit State) fails Refusal) -> Bool {
  var before = State.new()
  before.load(link_with(""))
  before.advance(at("5"))
  _ = before.send(:ground, at("5"), [1])

  var after = copy before, tx = saved_state.fake_tx("", Moment.epoch())
  make_edit(edit after)
  saved_state.run_rules(before, after, edit tx)
  tx.broken_rule is none
}

test "the past can't be rewritten" {
  expect is_allowed(state => state.advance(at("6")))
  expect not is_allowed(state => { state.clock = at("4") })
  expect not is_allowed(
    state => state.timelines.put(timeline_key, Frozen.of(link_with("OUTAGE ground 0 9")))
  )
  expect not is_allowed(state => { state.from_ground = Channel() })
}

test "a frame can't be backdated, or arrive early" {
  (plain, faster) = (link_with(""), link_with("TRAVEL 5 95"))
  expect is_allowed(state => {
    _ = state.from_spacecraft.send(plain, :spacecraft, at("5"), [1])
  })

  expect not is_allowed(state => {
    _ = state.from_spacecraft.send(plain, :spacecraft, at("4"), [1])
  })

  expect not is_allowed(state => {
    _ = state.from_spacecraft.send(faster, :spacecraft, at("5"), [1])
  })
}
