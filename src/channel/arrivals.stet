// Which frames the other side has received, and pages of them in order of arrival.
part of channel

// A frame is known from the moment that its last bit arrives.
pub fn Frame.is_received_by(self, time: Time) -> Bool {
  @passage.fate is :delivered and @passage.arriving.last <= time
}

// The frame with this number, if the other side had received it by `time`.
pub spec fn Channel.received(self, number: Int, time: Time) -> Frame? {
  frame = try @frames.row(number)
  if frame.passage.fate is :delivered and frame.passage.arriving.last <= time {
    frame
  } else {
    none
  }
}

// A frame that's lost or in flight fails just as one that was never sent does, so that a station
// can't probe for it.
pub fn Channel.arrival_of(self, number: Int, time: Time) -> Int {
  frame = @frames.get(number) else fail Refusal.missing
  if not frame.is_received_by(time) { fail Refusal.missing }
  frame.passage.arriving.last
}

pub fn Channel.next_arrival(self, now: Time) -> Int? {
  upcoming = @frames.all_by(it => it.arrival).after((now, Int.max_value())).limit(1).values()
  upcoming.first()?.passage.arriving.last
}

// ## Pages

// A frame's place in the order of arrival. Those that arrive together go by their numbers.
pub spec fn place(number: Int, frame: Frame) -> (Int, Int) { (frame.passage.arriving.last, number) }

// A list starts at the beginning, or goes on from a frame that had been received.
pub spec fn Channel.can_resume(self, after: Int?, time: Time) -> Bool {
  last = after else return true
  @received(last, time) is not none
}

pub spec fn Channel.comes_after(self, after: Int?, number: Int, frame: Frame) -> Bool {
  last = after else return true
  @frames.row(last) is some(last_frame) and place(last, last_frame) < place(number, frame)
}

// Whether `page` is exactly the next `limit` frames that had been received by `time`, or all that
// there are. Each is there once and in order, and one is only left out if the page filled up first.
pub spec fn Channel.is_page(
  self,
  page: [(Int, Frame)],
  time: Time,
  after: Int?,
  limit: Size,
) -> Bool {
  page.size <= limit
    and every (number, frame) in page {
      @received(number, time) == frame and @comes_after(after, number, frame)
    }
    and every j in 0..page.size {
      every i in 0..j { place(page[i].0, page[i].1) < place(page[j].0, page[j].1) }
    }
    and every number: Int {
      if @received(number, time) is some(frame)
          and @comes_after(after, number, frame)
          and not page.map(row => row.0).has(number) {
        page.size == limit and every row in page { place(row.0, row.1) < place(number, frame) }
      }
    }
}

// Returns the first `limit` frames that the other side had received by `time`, in order of arrival.
// To go on from one of them, pass its number as `after`.
pub fn Channel.received_by(self, time: Time, after: Int?, limit: Size) -> List<(Int, Frame)> {
  claim if @can_resume(after, time) {
    succeeds and @is_page(result, time, after, limit)
  } else {
    fails Refusal.missing
  }

  start = match after {
    some(number) => (@arrival_of(number, time), number + 1)
    none => (Int.min_value(), Int.min_value())
  }

  page = @walk_arrivals(start, time, limit)

  // The store's claims put an index's rows in order, but don't say that each comes only once.
  has_no_repeats = every i in 1..page.size { page[i - 1].0 != page[i].0 }
  if not has_no_repeats { panic("the index has each frame once") }
  page
}

// Returns the first `limit` frames that had been received by `time`, from the place `start` on.
fn Channel.walk_arrivals(self, start: (Int, Int), time: Time, limit: Size) -> List<(Int, Frame)> {
  claim result.size <= limit
  claim every (number, frame) in result {
    @is_due(number, start, time) and @frames.row(number) == frame
  } by {
    @walk_starts_there(start, time, limit)
    @walk_ends_there(start, time, limit)
  }

  claim every j in 0..result.size {
    every i in 0..j {
      place(result[i].0, result[i].1) <= place(result[j].0, result[j].1)
    }
  }

  claim every number: Int {
    if @is_due(number, start, time) and not result.map(row => row.0).has(number) {
      result.size == limit
    }
  } by {
    @walk_misses_none(start, time)
  }

  claim every number: Int {
    if @is_due(number, start, time)
        and @frames.row(number) is some(frame)
        and not result.map(row => row.0).has(number) {
      every (listed, listed_frame) in result { place(listed, listed_frame) < place(number, frame) }
    }
  } by {
    @walk_misses_none(start, time)
  }

  @frames
    .all_by(it => it.arrival)
    .from(start)
    .through((time, Int.max_value()))
    .limit(limit)
    .to_list()
}

spec fn Channel.is_due(self, number: Int, start: (Int, Int), time: Time) -> Bool {
  @frames.row(number) is some(frame)
    and frame.is_received_by(time)
    and start <= place(number, frame)
}
