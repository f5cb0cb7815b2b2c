// Why a search for attempts gives the same answer once its period is over.
part of search

// No later frame is an attempt at a message whose time has run out.
pub proof fn attempts_stand(before: Channel, after: Channel, clock: Time, message: Message) {
  require before.is_in_order(), after.is_in_order(), after.continues(before, clock)
  require message.until <= clock
  claim if attempts(before, message) returns was and attempts(after, message) returns now {
    now == was
  }

  prove every number: Int {
    is_attempt(after, message, number) == is_attempt(before, message, number)
  }

  prove every number: Int {
    gets_through(after, message, number) == gets_through(before, message, number)
  }

  prove before.count() <= after.count() by {
    prove before.count() == 0 or before.frames.row(before.count()) is not none
    prove before.count() == 0 or after.frames.row(before.count()) is not none
  }

  if attempts(before, message) returns was and attempts(after, message) returns now {
    prove now.first == was.first
    prove now.first_delivered == was.first_delivered
    counts_agree(before, after, message, was.first_delivered?.number else (after.count() + 1))
    none_beyond(before, message, after.count() + 1)
  }
}

proof fn counts_agree(before: Channel, after: Channel, message: Message, end: Int) {
  require every number: Int {
    is_attempt(after, message, number) == is_attempt(before, message, number)
  }

  claim count_before(after, message, end) == count_before(before, message, end)
}

proof fn none_beyond(channel: Channel, message: Message, end: Int) {
  require channel.is_in_order(), end > channel.count()
  claim count_before(channel, message, end) == count_before(channel, message, channel.count() + 1)
}
