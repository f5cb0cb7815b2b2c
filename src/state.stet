// The saved record of the reenactment, and the rules that every change to it has to follow.
import server/saved_state
import server/store
import ./refusal { Refusal }
import ./seconds { Time }
import ./timeline { Timeline }

// A timeline can be large, and every change copies the fields that aren't tables. So it's kept as a
// table's only row.
const timeline_key = 0

pub type State {
  pub readonly clock: Time = 0,
  timelines: store.Table<Int, Timeline> = store.Table(),
}

pub State is store.Tables

pub const database = saved_state.Database<State>.new()

pub State is saved_state.Stored {
  fn rules(before: State, after: State, edit tx: saved_state.Tx) {
    kept_clock = tx.keeps_rule("the clock never goes back", after.clock >= before.clock)
    proved require kept_clock
  }
}

pub fn State.advance(edit self, to: Time) {
  claim succeeds == (to >= old @clock)
  claim if succeeds { @clock == to }

  if to < @clock { fail Refusal.past }
  @clock = to
}

pub fn State.load(edit self, timeline: Timeline) { @timelines.put(timeline_key, timeline) }
