# Notes

## Rules that must always hold
1. No frame arrives sooner than its sending time plus the travel time.
2. An antenna outage loses incoming frames by when they arrive, and outgoing ones by when they leave. Nothing else loses a frame.
3. A sender is never credited with knowing something that was still in flight or was lost, and is credited with all that had arrived. So no command counts as a response to an alarm that hadn't reached its sender.
4. No reply leaves before the frame that it answers has arrived. One that leaves at the reported latest moment meets the deadline, and no later one does. From `earliest` on, a reply meets the deadline exactly when it leaves in a window.
5. The console and the simulator learn about each other only from frames that have arrived, and nothing that either is told depends on whether an antenna will be out later than the clock.
6. Only the board moves the clock, and never backward.
7. The record is never rewritten: a confirmed frame keeps its times and its fate, even through a crash.
8. A frame that names its id is in the record at most once, however often it's sent. After `ERR taken`, the record has that very frame: its id, its time and its payload.
9. No frame leaves faster than the timeline's rates allow, or takes a microsecond longer than they need. Frames that an older relay recorded come under rule 7 instead.
10. Once `LATEST`, `WINDOWS` or `FAULT` has answered `OK` without `provisional`, the same request gets the same answer for the rest of the reenactment. The one exception is an older relay's `cause=link`, which may now be `alarm-queue`.
11. Going through `SENT`'s pages gives every frame that the side has sent, once and in order, and none of the other side's. Asking changes nothing, and uses none of the side's quota.

## Other rules
### The link
- A timeline in which travel time falls by more than a second each second is refused, since a frame could then overtake an earlier one.
- An outage loses a frame if it touches any of it, including the instant of its last bit.
- Each side transmits one frame at a time, in the order that they were sent. A frame that's lost still takes its turn, and an outage doesn't pause the queue.
- Only a frame's payload counts toward its time to transmit, after escapes are decoded.
- A frame's whole time to transmit is rounded up to a microsecond, once. So is a travel time.

### What a side knows
- A frame is received when its last bit arrives. A sender is credited with one that arrives at the very moment that it sends, but not with one that arrives while its own frame waits for the transmitter.
- A side is credited with what reached its antenna while its program was disconnected.
- A frame that arrives may show that earlier ones were lost, by the count in its id or by having waited behind them.
- Stations are trusted not to time their replies. The two sides share a disk, so one that did could tell when the other is sending, though not what.
- `SENT`'s states go by the relay's clock, which may be ahead of the last `CLOCK` line.

### The board's questions
- The board sees a frame's fate and arrival time as soon as it's sent, so a response that's still in flight is already `met`, `late` or `lost`. A frame that would arrive after 1000000000 seconds stays in flight, since the clock can't get there.
- A reply goes from the frame's receiver to its sender, and its last bit has to arrive by the deadline. Time to act on it isn't counted, and `LATEST` counts no time to decide either.
- `FAULT`'s id only picks the alarms. Earlier frames still hold them up, and any command sent once the judged alarm has arrived is a response, even if it was meant for an earlier fault.
- `alarm-queue` doesn't say that a reply would have been in time without the wait. The alarm might still have been lost, or left too little time to decide.
- With no timeline there are no frames, so `FIND` lists none and `FAULT` says `unheard`.
- Advancing to the time that the clock already shows succeeds, and does nothing.

### Requests
- A wrong number of words is `unknown` before any word is `bad`, except that `FRAMES` and `KNEW` read their first argument before they look for a word too many. A word is `bad` before a frame is `missing`.
- A `SEND` gets the first refusal that fits: `bad`, then `taken`, `clash` or `order`, and then `unloaded`, `stale`, `full` and `range`. So a repeat learns what the record has even after the clock has moved.
- `FRAMES`, `FIND` and `SENT` go on from any id of that side, even one that doesn't match or was never sent.
- In a text, any bytes that aren't UTF-8 have to be escaped.

### Clients
- In a burst, a reply to the board or a station may be held back for a tenth of a second, and then for one more request.
- Several clients may sign in with the same role. Those of one side share its transmitter, its quota and its ids, and each is given every frame.

### Older folders
- A folder that was saved when a frame kept its starting rate still opens, and its frames keep their recorded times and fates. New frames and `LATEST` follow today's rules, behind the queue as it was recorded.
- `FAULT` takes an alarm's wait from the record, and its arrival without that wait from today's rules. One that didn't wait is never `alarm-queue`, even if today's rules would bring it sooner.
- A saved rate above the limit counts as the limit, which gives the same times.
