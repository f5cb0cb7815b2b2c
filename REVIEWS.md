# Reviews

## 2027-01-07, at d2f9f68
**No bug found in the program.** README.md had one piece of bad advice, which the next commit corrects. It said to "read on to the new `CLOCK` line" after `ERR stale`. But a `SEND` that crosses an `ADVANCE` can get `CLOCK 801` and then `ERR stale`, so a client that obeyed would wait until the board advanced again.

### What was tried, on the built relay
- About 2,200 random reenactments, with kills, against an independent model that tries every microsecond. They had drifting travel times, changing rates, overlapping outages and ties. The feeds, `SENT`, `FRAMES`, `FIND`, `KNEW`, `LATEST`, `WINDOWS` and `FAULT` all agreed, in every verdict and cause.
- Odd payloads, escapes, ids and times, CR LF, lines at their limits, a line that's cut off or split across an `ADVANCE`, and wrong tokens.
- Six stations and the board at once, through 25 kills and stops. All 110,522 confirmed frames were kept, each under its own id. 900 consoles that sat idle for 70 seconds missed nothing.
- Both sides' whole quotas, and timelines of about 10,000 lines. `FIND` and `FAULT` took under 0.3 seconds, and a restart 0.7.
- A folder that can't grow, is damaged, is removed while in use, is reached through a link, is opened twice or is from an older relay.

### Gaps for the owner to decide
Each was seen, and none goes against README.md or NOTES.md. The timeline is the one in README.md's example, without its outage.

1. **`FAULT` can blame a side that had no way to answer.** With its rate raised, the ground used up its 128 MiB, and its `SEND 700 safe mode` got `ERR full`. `FAULT spacecraft overheat safe 1800 9 60` then gave a final `in-time … response=none`, with no word of the quota. Should it say that the relay's own limit stopped the reply?
2. **`SENT` tells a side of its own future outages.** With `OUTAGE ground 50 60`, send 490 bytes and then 14 at 0. With the clock still at 0, the second is `lost-leaving`. So a console can learn of a failure that nobody could have foreseen, and send again early. Should it be `queued` until the outage comes?
3. **`SENT` isn't quite what its ticket asks for.** With `OUTAGE spacecraft 600 601`, a frame sent at 0 is `lost-arriving` in `FRAMES`, but `in-flight` and then `unknown` in `SENT`. That's NOTES.md's open question. This review would keep it so, since the other answer shows a side what it couldn't have known.
4. **A folder that's cut short after a crash still opens.** Send 50 frames, advance to 700, kill the relay, and cut `state.1` in the 26th frame, as a broken copy might. The relay starts with 25 frames and the clock at 0, and gives out the lost frames' ids again. Its log only mentions a few torn bytes. After a clean stop, such a cut is refused. Is it enough to copy a folder only after a clean stop?
5. **`FAULT` goes by a text alone.** It took `no overheating` as the alarm for `overheat`, and `leave safe mode` as a response that `met` the deadline for `safe`. The board has to read the two frames that it names.
6. **Sending again isn't always safe.** A `SEND` with no id that's repeated is recorded twice. With two consoles on a side, `ERR taken` may be about the other's frame, and a console that takes it for success loses its own. `SENT` has no payloads to settle it.
7. **A station can tell when the other is sending, by timing its replies.** A `SEND` took 0.3 ms, and 0.7 ms during the other side's upload. That only matters if a station may cheat.

## 2027-01-07, at 9d38502
**No bug found.** This review looked where the one above didn't.

### What was tried, on the built relay
- About 1,350 random reenactments at full scale, against an independent model in exact fractions. Times ran up to 1000000000 seconds, and rates over their whole range. Frames' times and fates, `KNEW`, `LATEST` and both edges of every window agreed. 419 of them began on the older relay, built from 3aef44a, and had kills as the new one started.
- 39 kills and stops while both sides filled their quotas, 16 of them while the store was rewriting its log. Every confirmed payload came back whole.
- Both of a side's limits at once, with texts chosen to slow a search. No `FIND` or `FAULT` took over 0.4 seconds by itself, and the relay used 320 MB.
- 3,001 frames that arrive in the same microsecond, through pages and resumed feeds. A feed sent back through the relay, payloads that look like its own lines, and the largest ids.
- Slow readers, clients that close their sending side, and over a minute of writes that each end in the middle of a line.
- A folder that holds other files or another reenactment, lacks a file, or is replaced while in use. Odd `--data` and `TOKENS`, and two timelines in one `LOAD`.

### More gaps for the owner to decide
Each was seen. The timeline is again the one in README.md's example, without its outage, and the alarm is its `SEND 0 wheel 2 overheating`.

8. **`FAULT` can blame a side that the clock never waited for.** Send the alarm, and advance straight to 1800. The console gets the alarm and `CLOCK 1800` together, so it can't answer in time. `FAULT spacecraft overheat safe 1800 9 60` gives a final `in-time … response=none`. A script that stepped by `STATUS`'s `next` outran a console that took 20 ms to answer, 30 times in 30. Should the board be able to see that both sides are done with the present moment?
9. **`FAULT` can't judge a fault's second occurrence.** Send the alarm, `safe mode` at 700, and the same alarm again at 9000, which nobody answers. `FAULT spacecraft overheat safe 10000 9 60` gives `in-time alarm=spacecraft-1 … response=met`, with no word of the second. `LATEST spacecraft-2 10000 9` is `too-late`. Should `FAULT` take a frame or a time to start from?
10. **`cause=link` includes the alarm's wait in its own sender's queue.** The spacecraft sends 20,000 bytes and then the alarm, which waits 1,000 seconds to leave. The request in gap 8 gives `too-late … cause=link`, as its ticket says. But without that download there would have been 538 usable seconds. Should that have a cause of its own?
11. **Stepping by `next` tells a side which of its frames were received.** The ground sends `safe mode` at 0, and `SENT` shows `arrives=600.9`. If the board advances to each `next`, the console gets `CLOCK 600.9`. With `OUTAGE spacecraft 600 601` it doesn't. So the clock gives away what `SENT` hides for rule 5. Should README.md tell the board to use even steps?
12. **Replies to piped requests are held back.** 150 `FAULT`s were written at once on the largest record. Each took about 0.4 seconds, but the first reply came after 48. Does NOTES.md's "within 10 seconds" cover a request that has others behind it?
13. **A client that reads slowly can be taken for one that has stopped.** With 200,000 frames of 671 bytes waiting, a simulator that read two lines a second was cut off after 210. One that read ten a second got them all. README.md only warns against stopping for 60 seconds. Should it say this too?
14. **Copying over a running relay's file spoils the record, with no warning.** Overwrite `state.1` in place with a copy from one frame earlier. Later `SEND`s get `OK`, the log says nothing, and the next start refuses the folder as damaged. A file that's renamed into place gets `ERR down` at once. Should README.md say to stop the relay before restoring a folder?
