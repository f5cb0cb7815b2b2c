// Two channels with the same arrivals give the same page, since only one list fits `is_page`.
part of privacy

proof fn pages_agree(
  one: Channel,
  other: Channel,
  clock: Time,
  time: Time,
  after: Int?,
  limit: Size,
) {
  claim if same_arrivals(one, other, clock)
      and time <= clock
      and one.received_by(time, after, limit) returns page
      and other.received_by(time, after, limit) returns other_page {
    page.map(row => row.0) == other_page.map(row => row.0)
  }

  if same_arrivals(one, other, clock)
      and time <= clock
      and one.received_by(time, after, limit) returns page
      and other.received_by(time, after, limit) returns other_page {
    starts_agree(one, other, time, after, limit, page, other_page, page.size)
    starts_agree(other, one, time, after, limit, other_page, page, other_page.size)
  }
}

proof fn starts_agree(
  one: Channel,
  other: Channel,
  time: Time,
  after: Int?,
  limit: Size,
  page: [(Int, Frame)],
  other_page: [(Int, Frame)],
  end: Int,
) {
  require same_arrivals(one, other, time), one.can_resume(after, time), 0 <= end <= page.size
  require one.is_page(page, time, after, limit), other.is_page(other_page, time, after, limit)
  claim end <= other_page.size and every i in 0..end { page[i].0 == other_page[i].0 }

  if end > 0 {
    starts_agree(one, other, time, after, limit, page, other_page, end - 1)
    next_is_no_later(one, other, time, after, limit, page, other_page, end - 1)
    next_is_no_later(other, one, time, after, limit, other_page, page, end - 1)
  }
}

// The other page can't skip the frame that comes next in this one.
proof fn next_is_no_later(
  one: Channel,
  other: Channel,
  time: Time,
  after: Int?,
  limit: Size,
  page: [(Int, Frame)],
  other_page: [(Int, Frame)],
  at: Int,
) {
  require same_arrivals(one, other, time), one.can_resume(after, time), 0 <= at < page.size
  require one.is_page(page, time, after, limit), other.is_page(other_page, time, after, limit)
  require at <= other_page.size, every i in 0..at { page[i].0 == other_page[i].0 }
  claim at < other_page.size
    and place(other_page[at].0, other_page[at].1) <= place(page[at].0, page[at].1)
}
