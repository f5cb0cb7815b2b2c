// What `Channel.walk_arrivals` needs to know of the store's walk. Each fact is a lemma of its own,
// since the prover is slow to find them together.
part of channel

proof fn Channel.walk_starts_there(self, start: (Int, Int), time: Time, limit: Size) {
  spec walk = @frames.all_by(it => it.arrival).from(start).through((time, Int.max_value()))
  claim every (number, frame) in walk.limit(limit).to_list() { start <= place(number, frame) }
}

proof fn Channel.walk_ends_there(self, start: (Int, Int), time: Time, limit: Size) {
  spec walk = @frames.all_by(it => it.arrival).from(start).through((time, Int.max_value()))
  claim every (_, frame) in walk.limit(limit).to_list() { frame.is_received_by(time) }
}

proof fn Channel.walk_misses_none(self, start: (Int, Int), time: Time) {
  spec rest = @frames.all_by(it => it.arrival).from(start)
  claim every number: Int {
    if @is_due(number, start, time) {
      rest.through((time, Int.max_value())).plan.rows.get(number) is not none
    }
  }

  prove every number: Int {
    if @is_due(number, start, time) { rest.plan.rows.get(number) is not none }
  }
}
