# Notes

## Open questions
SPEC.md is a short brief. Each question has the answer that the relay gives today.

- **Does travel time jump or drift between two entries?** It drifts in a straight line, as a distance does. With jumps, a frame could overtake an earlier one, or arrive sooner than its sending time plus the travel time at that moment. A timeline in which travel time falls by more than a second each second is refused for the same reason.
- **A frame takes time to leave and to arrive. How much of it does an outage have to touch?** Any of it, including the instant of its last bit.
- **Can the spacecraft's antenna be out too?** Yes, by the same rule as the ground's. A timeline needn't list any such outage.
- **Has a side "received" a frame that arrived while its program was disconnected?** Yes. The report shows what a side could have known, so it goes by what reached the antenna. The program is given the frame when it dials in again.
- **May a frame that arrives show that earlier ones were lost?** Yes. Its id has its sender's count, as a real frame's counter does, so a station that's given `spacecraft-3` after `spacecraft-1` can tell that one is missing. It may also arrive later for having waited behind a lost one. Until such a frame arrives, the lines that the station gets show nothing.
- **Could a station be trying to cheat?** It's assumed not. The two sides share a disk, so one that times its replies can tell when the other is sending, though not what. Hiding that would mean delaying every reply to a fixed beat.
- **Should every `SEND` have to name its id?** It's optional, so that clients written without it still work. But one that sends a burst without ids, and repeats it after losing its connection, can put a frame in the record twice.
- **What if the rate changes while a frame is leaving?** The whole frame goes at the rate that's in force when its first bit leaves. So `LATEST` can count on a large reply that starts an instant before the rate falls, and call it `in-time` when a real link would have been too slow. The alternative is for the rest of the frame to go at the new rate.
- **Can a rate be a fraction, such as 7.8125 bits a second?** No, the timeline is refused. Rounding that one to 8 would make frames leave about 2% too fast.
- **Whose reply is "a reply", and what meets the deadline?** The frame's receiver replies to its sender, and the reply's last bit has to arrive by the deadline. The board gives the reply's size. Time to think, or to act on the reply, isn't counted.
- **Does other traffic hold up that reply?** Frames that the replier sent before the frame arrived do, since they were already committed. Later ones don't, since it could have sent the reply instead.
- **Should `LATEST` give a time for a frame that was lost?** It says only `lost`, since there was nothing to reply to. It could also say how late a reply might have left, had the frame got through.
- **Should `LATEST` judge a frame that's still in flight?** It does, with no warning. The replier may yet send frames that make `earliest` later, so `in-time` can become `too-late`. It could mark such a verdict as provisional.
- **Are the relay's limits large enough, and should they affect a verdict?** At a frame a second, a side's quota lasts about 55 hours, and can't be raised without a new build. `LATEST` ignores it, and may say `in-time` of a side that could send nothing more.

## Rules that must always hold
1. No frame arrives sooner than its sending time plus the travel time.
2. An antenna outage loses incoming frames by when they arrive, and outgoing ones by when they leave. Nothing else loses a frame.
3. A sender is never credited with knowing something that was still in flight or was lost, and is credited with all that had arrived.
4. A reply that leaves at the reported latest moment meets the deadline, and no later one does. No reply leaves before the frame that it answers has arrived.
5. The console and the simulator learn about each other only from frames that have arrived.
6. Only the board moves the clock, and never backward.
7. The record is never rewritten: a confirmed frame keeps its times and its fate, even through a crash.
8. A frame that names its id is in the record at most once, however often it's sent.

## Other rules
- Each side transmits one frame at a time, in the order that they were sent. A frame that's lost still takes its turn, and an outage doesn't pause the queue.
- Only a frame's payload counts toward its time to transmit, after escapes are decoded.
- Times to transmit and travel times are rounded up to a microsecond.
- A frame is received when its last bit arrives. A sender is credited with one that arrives at the very moment that it sends, but not with one that arrives while its own frame waits for the transmitter.
- The board sees a frame's fate and arrival time as soon as it's sent. One that would arrive after 1000000000 seconds stays in flight, since the clock can't get there.
- Several clients may sign in with the same role. Those of one side share its transmitter and its quota, and each is given every frame. They share its ids too, so `ERR taken` may be about another client's frame.
- Advancing to the time that the clock already shows succeeds, and does nothing.
