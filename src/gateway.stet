// The only way from a station's connection to the saved record, as station.serve claims. Each
// function claims to give just the clock or just what view.stet returns, and to leave the clock
// alone. A new one needs such claims too.
import server/rules
import server/saved_state { Database, Store }
import ./channel { Payload }
import ./listing { Entry, Page }
import ./refusal { Refusal }
import ./seconds { Time }
import ./side { Side }
import ./state { database, State }
import ./view

// ## Reading

pub fn clock() -> Time uses Store.state {
  claim last Database<State>.state returned state and result == state.clock

  database.state().clock
}

// The watch is due once the clock has moved on from `time`.
pub fn watch_clock(time: Time) -> saved_state.Watch {
  claim never uses Store except [Database.watch]
  claim Database.watch.calls.size == 1

  database.watch(state => {
    claim succeeds and result == (state.clock != time)

    state.clock != time
  })
}

pub fn welcome(side: Side, after: Int?) -> Text uses Store.state {
  claim last Database<State>.state returned state
    and if view.welcome(state, side, after) returns reply {
      succeeds and result == reply
    } else {
      fails Refusal.missing
    }

  view.welcome(database.state(), side, after)
}

pub fn next_batch(side: Side, time: Time, after: Int?) -> List<Int> uses Store.state {
  claim last Database<State>.state returned state
    and time <= state.clock
    and if view.next_batch(state, side, time, after) returns batch {
      succeeds and result == batch
    } else {
      fails Refusal.missing
    }

  view.next_batch(database.state(), side, time, after)
}

pub fn frame_line(side: Side, number: Int) -> Text uses Store.state {
  claim last Database<State>.state returned state
    and if view.frame_line(state, side, number) returns line {
      succeeds and result == line
    } else {
      fails Refusal.missing
    }

  view.frame_line(database.state(), side, number)
}

pub fn own_frames(side: Side, after: Int?) -> Page<Entry> uses Store.state {
  claim last Database<State>.state returned state and result == view.own_frames(state, side, after)

  view.own_frames(database.state(), side, after)
}

// ## Changing

pub fn send(side: Side, now: Time, payload: Payload, named: Int?) -> Text {
  claim never uses Store except [Database.change]
  claim Database.change.calls.size == 1
  claim if succeeds {
    last Database<State>.change<Text> returned reply and result == reply
  }

  database.change(rules.no_caller(), (state, _) => {
    claim state.clock == old state.clock
    claim before view.send(given, sender, time, bytes, number) {
      identical(given, old state) and (sender, time, bytes, number) == (side, now, payload, named)
    }

    claim if succeeds {
      last view.send returned reply and result == reply
    } else {
      any view.send failed refusal { fails refusal }
    }

    view.send(edit state, side, now, payload, named)
  })
}

// Lets the welcome count a frame that's still being saved, since even an empty change waits for
// those before it. It fails if nothing can be saved, and a station still gets its frames then.
pub fn wait_for_saves() {
  claim never uses Store except [Database.change]
  claim Database.change.calls.size == 1

  database.change(rules.no_caller(), (_state, _) => {
    claim identical(_state, old _state)
  }) catch _ {}
}
