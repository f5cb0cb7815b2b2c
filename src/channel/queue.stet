// How a frame joins its side's queue for the transmitter, within that side's quota.
part of channel

pub data Quota { frames: Size, bytes: Size }

pub const quota = Quota { frames: 200_000, bytes: 128 << 20 }

// ## Sending

// Fails unless the next frame would get this number. A side's clients share its numbers, so the
// frame that already has one may not be the one that's being sent.
pub fn Channel.check_next(self, number: Int, now: Time, payload: Payload) {
  if 1 <= number <= @frames.size() {
    is_repeat = @frame_at(number).sent == now and @payload(number) == payload
    fail if is_repeat { Refusal.taken } else { Refusal.clash }
  }

  if number != @frames.size() + 1 { fail Refusal.order }
}

// Queues a frame behind those that haven't finished leaving, and returns its number.
pub fn Channel.send(
  edit self,
  timeline: Timeline,
  sender: Side,
  now: Time,
  payload: Payload,
  limit: Quota = quota,
) -> Int {
  claim if not (old self).has_room(payload.size, limit) {
    fails Refusal.full
  } else if not (old self).has_time(timeline, sender, now, payload.size) {
    fails Refusal.range
  } else {
    succeeds
      and result == @count()
      and @adds_one_frame(old self, now, payload)
      and @is_timed_right(result, timeline, sender)
  }

  claim if fails { identical(self, old self) }

  count = @frames.size()
  if count >= limit.frames or payload.size > limit.bytes - @bytes_sent { fail Refusal.full }

  frame =
    queue_behind(@frames.get(count), timeline, sender, now, payload.size) else fail Refusal.range
  @frames.insert(count + 1, frame)
  @contents.insert(count + 1, Contents { payload })
  @bytes_sent += payload.size
  count + 1
}

// A lost frame takes up the transmitter too, so that the queue doesn't show which ones were lost.
fn queue_behind(
  previous: Frame?,
  timeline: Timeline,
  sender: Side,
  now: Time,
  size: FrameSize,
) -> Frame? {
  claim if result is some(frame) { frame.sent == now and frame.keeps_to(timeline) }

  // A frame leaves as soon as the transmitter is free, and then fares as `cross` says.
  claim if result is some(frame) {
    Time.of(max(now, previous?.passage.leaving.last else now)) is some(start)
      and link.cross(timeline, sender, start, size) == frame.passage
  }

  start = try Time.of(max(now, previous?.passage.leaving.last else now))
  passage = try link.cross(timeline, sender, start, size)
  proof timeline.travel.nothing_overtakes(now, start)
  Frame { sent: now, size, passage }
}

// When a frame that's sent at `now` can start to leave, if it's behind the one with this number.
pub spec fn Channel.turn_after(self, number: Int, now: Time) -> Int {
  max(now, @frames.row(number)?.passage.leaving.last else now)
}

pub spec fn Channel.has_room(self, size: FrameSize, limit: Quota) -> Bool {
  @count() < limit.frames and @bytes_sent + size <= limit.bytes
}

// Whether the next frame would finish leaving before the clock runs out.
pub spec fn Channel.has_time(
  self,
  timeline: Timeline,
  sender: Side,
  now: Time,
  size: FrameSize,
) -> Bool {
  start = Time.of(@turn_after(@count(), now)) else return false
  transmission.carries(timeline.antenna(sender).rates, size, start, max_time)
}

// Whether this channel is `before` with one more frame, which has this sending time and payload.
pub spec fn Channel.adds_one_frame(self, before: Channel, now: Time, payload: Payload) -> Bool {
  number = before.count() + 1
  @count() == number
    and @frames.row(number)?.sent == now
    and @contents.row(number) is some(saved)
    and saved.payload == payload
    and @frames.differs_only_at(before.frames, number)
    and @contents.differs_only_at(before.contents, number)
    and @bytes_sent == before.bytes_sent + payload.size
}

// Whether two channels have used as much of their quotas, and can next transmit at the same time.
pub spec fn Channel.has_same_load(self, other: Channel, now: Time) -> Bool {
  @count() == other.count()
    and @bytes_sent == other.bytes_sent
    and @turn_after(@count(), now) == other.turn_after(other.count(), now)
}

// ## The transmitter

// Returns when the transmitter finishes with the frames that were sent before `time`. If there are
// none, it's free from the start.
pub fn Channel.busy_until(self, time: Int) -> Int {
  claim if @is_in_order() { result >= 0 }
  claim if @is_in_order() { @is_clear_at(result, time) }
  claim if @is_in_order() {
    every sooner in 0..result { not @is_clear_at(sooner, time) }
  }

  newest = @frames.all_by(it => it.sent).before((time, 0)).reversed().limit(1).to_list()
  (_, frame) = newest.first() else return 0
  frame.passage.leaving.last
}

// Whether every frame that was sent before `time` has left by `moment`.
pub spec fn Channel.is_clear_at(self, moment: Int, time: Int) -> Bool {
  every number: Int {
    if @frames.row(number) is some(frame) and frame.sent < time {
      frame.passage.leaving.last <= moment
    }
  }
}

// No later frame changes how long the transmitter was busy at a time that the clock has reached.
pub proof fn Channel.stays_as_busy(self, before: Channel, clock: Time, time: Int) {
  require @is_in_order(), before.is_in_order(), @continues(before, clock), time <= clock
  claim @busy_until(time) == before.busy_until(time)
}
