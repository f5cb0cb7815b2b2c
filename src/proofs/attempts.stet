// Why a search for attempts gives the same answer once its period is over.
part of search

// No later frame passes a filter whose time has run out.
pub proof fn attempts_stand(before: Channel, after: Channel, clock: Time, filter: Filter) {
  require before.is_in_order(), after.is_in_order(), after.continues(before, clock)
  require filter.until <= clock
  claim if attempts(before, filter) returns was and attempts(after, filter) returns now {
    now == was
  }

  prove every number: Int {
    is_attempt(after, filter, number) == is_attempt(before, filter, number)
  }

  prove every number: Int {
    gets_through(after, filter, number) == gets_through(before, filter, number)
  }

  prove before.count() <= after.count() by {
    prove before.count() == 0 or before.frames.row(before.count()) is not none
    prove before.count() == 0 or after.frames.row(before.count()) is not none
  }

  if attempts(before, filter) returns was and attempts(after, filter) returns now {
    prove now.first == was.first
    prove now.first_delivered == was.first_delivered
    counts_agree(before, after, filter, was.first_delivered?.number else (after.count() + 1))
    none_beyond(before, filter, after.count() + 1)
  }
}

proof fn counts_agree(before: Channel, after: Channel, filter: Filter, end: Int) {
  require every number: Int {
    is_attempt(after, filter, number) == is_attempt(before, filter, number)
  }

  claim count_before(after, filter, end) == count_before(before, filter, end)
}

proof fn none_beyond(channel: Channel, filter: Filter, end: Int) {
  require channel.is_in_order(), end > channel.count()
  claim count_before(channel, filter, end) == count_before(channel, filter, channel.count() + 1)
}
