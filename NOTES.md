# Notes

## Rules that must always hold
1. No frame arrives sooner than its sending time plus the travel time.
2. An antenna outage loses incoming frames by when they arrive, and outgoing ones by when they leave. Nothing else loses a frame.
3. A sender is never credited with knowing something that was still in flight or was lost, and is credited with all that had arrived.
4. A reply that leaves at the reported latest moment meets the deadline, and no later one does. No reply leaves before the frame that it answers has arrived.
5. The console and the simulator learn about each other only from frames that have arrived.
6. Only the board moves the clock, and never backward.
7. The record is never rewritten: a confirmed frame keeps its times and its fate, even through a crash.
8. A frame that names its id is in the record at most once, however often it's sent.
9. No frame leaves faster than the timeline's rates allow, or takes a microsecond longer than they need. Frames that an older relay recorded come under rule 7 instead.
10. Once `LATEST`, `WINDOWS` or `FAULT` has answered `OK` without `provisional`, the same request gets the same answer for the rest of the reenactment. The one exception is an older relay's `cause=link`, which may now be `alarm-queue`.
11. A reply that leaves at any moment in a window meets the deadline, and one that leaves at any other moment from `earliest` on doesn't.
12. No command counts as a response to an alarm that hadn't reached its sender.
13. Going through `SENT`'s pages gives every frame that the side has sent, once and in order, and none of the other side's.
14. Asking `SENT` changes nothing, and uses none of the side's quota.
15. Nothing that a side is told depends on whether an antenna will be out later than the clock.
16. After `ERR taken`, the record has that very frame: its id, its time and its payload.

## Other rules
### The link
- Travel time drifts in a straight line between two entries, as a distance does. A timeline in which it falls by more than a second each second is refused, since a frame could then overtake an earlier one.
- An outage loses a frame if it touches any of it, including the instant of its last bit. The spacecraft's antenna can be out too, by the same rule as the ground's.
- Each side transmits one frame at a time, in the order that they were sent. A frame that's lost still takes its turn, and an outage doesn't pause the queue.
- Only a frame's payload counts toward its time to transmit, after escapes are decoded.
- Every part of a frame goes at the rate that's in force while that part leaves. A rate may be a fraction.
- A frame's whole time to transmit is rounded up to a microsecond, once. So is a travel time.

### What a side knows
- A frame is received when its last bit arrives. A sender is credited with one that arrives at the very moment that it sends, but not with one that arrives while its own frame waits for the transmitter.
- A side is credited with what reached its antenna while its program was disconnected. The program is given those frames when it dials in again.
- A frame that arrives may show that earlier ones were lost, by the count in its id or by having waited behind them. Until it arrives, the lines that the station gets show nothing.
- Stations are trusted not to time their replies. The two sides share a disk, so one that did could tell when the other is sending, though not what.
- The board sees a frame's fate and arrival time as soon as it's sent. One that would arrive after 1000000000 seconds stays in flight, since the clock can't get there.

### LATEST
- The frame's receiver replies to its sender, and the reply's last bit has to arrive by the deadline. Time to think, or to act on the reply, isn't counted.
- Frames that the replier sent before the frame arrived hold up the reply, since they were already committed. Later ones don't, since it could have sent the reply instead.
- A frame that has yet to arrive is judged too. An `in-time` or `too-late` verdict is `provisional` exactly when `known` is later than the clock.
- It says only `lost` of a lost frame.
- It ignores quotas, and may say `in-time` of a side that could send nothing more.

### FIND, WINDOWS and FAULT
- A wrong number of words is `unknown` before any word is `bad`, and a word is `bad` before a frame is `missing`.
- A text has to fit in its request's 1,024 bytes, and any of its bytes that aren't UTF-8 have to be escaped.
- `FIND` and `FAULT` go on from any id of that side, as `FRAMES` does, even one that doesn't match or was never sent.
- `FAULT`'s id only picks the alarms. Earlier frames still hold them up, and any command sent once the judged alarm has arrived is a response, even if it was meant for an earlier fault.
- A window is cut short at `earliest`, but never at the `time` that a list goes on from.
- `WINDOWS` and `FAULT` ignore quotas, as `LATEST` does.
- `alarm-queue` doesn't say that a reply would have been in time without the wait. The alarm might still have been lost, or left too little time to decide.
- A command counts by when it was sent, and not by when it left. One that was sent before the alarm arrived is no response, even if it was still queued then.
- A response's fate is known as soon as it's sent, so one that's still in flight is already `met`, `late` or `lost`.
- With no timeline there are no frames, so `FIND` lists none and `FAULT` says `unheard`.

### SENT
- A side is taken to know the travel times and its own rates, even those still to come. So it sees `leaves` and `arrives` as soon as it has sent the frame.
- A frame that's waiting during an outage is still `queued`, since the outage might end before it leaves.
- States go by the relay's clock, which may be ahead of the last `CLOCK` line.

### Clients
- Each reply to the board comes within 10 seconds of its request, or of the reply before it if that's later. That's on the largest record and timeline, whatever the arguments and however many requests are waiting. Connections take turns, a slow request at a time. So if dozens of the board's are busy at once, the reply before may be one on another of them.
- In a burst, a reply to the board or a station may be held back for a tenth of a second, and then for one more request. If that one saves a change, it takes as long as the disk does.
- A `SEND`'s id is optional. A client that repeats a burst without ids can put a frame in the record twice.
- Several clients may sign in with the same role. Those of one side share its transmitter and its quota, and each is given every frame. They share its ids too.
- `ERR taken` and `ERR clash` come before `ERR stale` and `ERR full`, so a repeat learns what the record has even after the clock has moved.
- A side's quota can't be raised without a new build.
- Advancing to the time that the clock already shows succeeds, and does nothing.

### Older folders
- A folder that was saved when a frame kept its starting rate still opens, and its frames keep their recorded times and fates. New frames and `LATEST` follow today's rules, behind the queue as it was recorded.
- `FAULT` takes an alarm's wait from the record, and its arrival without that wait from today's rules. One that didn't wait is never `alarm-queue`, even if today's rules would bring it sooner.
- A saved rate above the limit counts as the limit, which gives the same times.
