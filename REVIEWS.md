# Reviews

## 2027-01-07, at d2f9f68
**No bug found in the program.** README.md had one piece of bad advice, which the next commit corrects. It said to "read on to the new `CLOCK` line" after `ERR stale`. But a `SEND` that crosses an `ADVANCE` can get `CLOCK 801` and then `ERR stale`, so a client that obeyed would wait until the board advanced again.

### What was tried, on the built relay
- About 2,200 random reenactments, with kills, against an independent model that tries every microsecond. They had drifting travel times, changing rates, overlapping outages and ties. The feeds, `SENT`, `FRAMES`, `FIND`, `KNEW`, `LATEST`, `WINDOWS` and `FAULT` all agreed, in every verdict and cause.
- Odd payloads, escapes, ids and times, CR LF, lines at their limits, a line that's cut off or split across an `ADVANCE`, and wrong tokens.
- Six stations and the board at once, through 25 kills and stops. All 110,522 confirmed frames were kept, each under its own id. 900 consoles that sat idle for 70 seconds missed nothing.
- Both sides' whole quotas, and timelines of about 10,000 lines. `FIND` and `FAULT` took under 0.3 seconds, and a restart 0.7.
- A folder that can't grow, is damaged, is removed while in use, is reached through a link, is opened twice or is from an older relay.

### Gaps for the owner to decide
Each was seen, and none goes against README.md or NOTES.md. The timeline is the one in README.md's example, without its outage.

1. **`FAULT` can blame a side that had no way to answer.** With its rate raised, the ground used up its 128 MiB, and its `SEND 700 safe mode` got `ERR full`. `FAULT spacecraft overheat safe 1800 9 60` then gave a final `in-time … response=none`, with no word of the quota. Should it say that the relay's own limit stopped the reply?
2. **`SENT` tells a side of its own future outages.** With `OUTAGE ground 50 60`, send 490 bytes and then 14 at 0. With the clock still at 0, the second is `lost-leaving`. So a console can learn of a failure that nobody could have foreseen, and send again early. Should it be `queued` until the outage comes?
3. **`SENT` isn't quite what its ticket asks for.** With `OUTAGE spacecraft 600 601`, a frame sent at 0 is `lost-arriving` in `FRAMES`, but `in-flight` and then `unknown` in `SENT`. That's NOTES.md's open question. This review would keep it so, since the other answer shows a side what it couldn't have known.
4. **A folder that's cut short after a crash still opens.** Send 50 frames, advance to 700, kill the relay, and cut `state.1` in the 26th frame, as a broken copy might. The relay starts with 25 frames and the clock at 0, and gives out the lost frames' ids again. Its log only mentions a few torn bytes. After a clean stop, such a cut is refused. Is it enough to copy a folder only after a clean stop?
5. **`FAULT` goes by a text alone.** It took `no overheating` as the alarm for `overheat`, and `leave safe mode` as a response that `met` the deadline for `safe`. The board has to read the two frames that it names.
6. **Sending again isn't always safe.** A `SEND` with no id that's repeated is recorded twice. With two consoles on a side, `ERR taken` may be about the other's frame, and a console that takes it for success loses its own. `SENT` has no payloads to settle it.
7. **A station can tell when the other is sending, by timing its replies.** A `SEND` took 0.3 ms, and 0.7 ms during the other side's upload. That only matters if a station may cheat.
