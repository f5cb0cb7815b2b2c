# Deep Space Link Reenactment
After a spacecraft has failed, a review board may want to know whether its controllers could have reacted in time. That depends on what they could have known, since a signal can take many minutes to cross, and an antenna may have been out.

This relay lets the board play the incident again. The board loads a timeline of signal travel times, data rates and antenna outages. A control console and a spacecraft simulator then connect, and send each other messages, which are called frames. The relay delays or loses each frame as the real link would have, on a clock that only the board moves.

For any frame, the board can ask what its sender had already received, and how late a reply could have left to meet a deadline. It can also have a whole fault judged, from its first alarm to the command that was really sent.

Start with "Running a review". Board members will also want "What you can rely on", and whoever writes a console or a simulator will need "The protocol".

## Running a review
### Start the relay
Type these lines in the project's folder. They build the relay, give each of the three roles a secret token, and start it. Leave it running, and press Ctrl-C when you want to stop it cleanly.

    stet build
    export TOKENS=board:demo-board-token,ground:demo-ground-token,spacecraft:demo-spacecraft-token
    tmp/main --listen 127.0.0.1:7400 --data data

It's ready once it prints `listening on 127.0.0.1:7400`. It also warns that a new folder has no data and no backup, which is expected. For a real review, use random tokens with no spaces in them. The relay doesn't encrypt its connections, so keep it on this machine or behind a tunnel.

The folder after `--data` holds the record of one reenactment, which survives a restart. Name a new folder for each reenactment, including the example below. A folder that an older relay saved still opens, as NOTES.md describes, but that relay can't open it again afterward.

### Connect the three clients
A client is any program that sends lines of text over TCP. To try the relay by hand, open three more terminals: one for the board, one for the simulator and one for the console. Each connects with this command:

    nc 127.0.0.1 7400

If you don't have `nc`, this does the same:

    bash -c 'exec 3<>/dev/tcp/127.0.0.1/7400; cat <&3 & trap "kill $!" EXIT; cat >&3'

A client has 60 seconds to begin its `HELLO`, so connect each one just before its first line below. The lines from `LOAD` to `END` have to come within 30 seconds, so paste them together.

### An example
Each line starts with the terminal that it belongs to, and the console's is `ground`. Type what follows a `>`. What follows a `<` is what the relay prints there.

    board>      HELLO demo-board-token
    board<      OK board
    board>      LOAD
    board>      TRAVEL 0 600
    board>      RATE ground 0 80
    board>      RATE spacecraft 0 160
    board>      OUTAGE ground 900 1500
    board>      END
    board<      OK
    spacecraft> HELLO demo-spacecraft-token
    spacecraft< OK spacecraft sent=0
    spacecraft< CLOCK 0
    spacecraft> SEND 0 wheel 2 overheating
    spacecraft< OK spacecraft-1
    board>      ADVANCE 300
    board<      OK 300
    spacecraft< CLOCK 300
    ground>     HELLO demo-ground-token
    ground<     OK ground sent=0
    ground<     CLOCK 300
    ground>     SEND 300 start slew
    ground<     OK ground-1
    board>      ADVANCE 700
    board<      OK 700
    spacecraft< CLOCK 700
    ground<     FRAME spacecraft-1 600.95 wheel 2 overheating
    ground<     CLOCK 700
    ground>     SEND 700 safe mode
    ground<     OK ground-2
    board>      KNEW ground-1
    board<      OK 0
    board>      KNEW ground-2
    board<      OK 1
    board<      spacecraft-1 sent=0 leaves=0 arrives=600.95 bytes=19 state=received
    board>      LATEST spacecraft-1 1800 9
    board<      OK in-time known=600.95 earliest=600.95 latest=899.099999 margin=298.149999
    board>      FAULT spacecraft overheat safe 1800 9 60
    board<      OK in-time alarm=spacecraft-1 missed=0 known=600.95 earliest=660.95 latest=899.099999 usable=238.149999 response=met command=ground-2 took=99.05 provisional

In this timeline a signal takes 600 seconds to cross, and the ground's antenna is out from 900 to 1500. The spacecraft raises an alarm at 0, and the controllers send one command at 300 and another at 700. The board then asks three things:
- `KNEW` shows that they ordered the slew while the alarm was still in flight, and ordered safe mode after it had arrived.
- `LATEST` shows that once it arrived, they had 298 seconds to send a 9-byte command that would land by 1800. After that their antenna would have lost it.
- `FAULT` allows them a minute to decide, which leaves 238 of those seconds. They sent the command after 99, and it meets the deadline. The answer is `provisional` because the clock hasn't reached the deadline yet.

### Advice for a real review
- **Give each side time to answer before you advance.** The clock never waits for a station, meaning the console or the simulator. If you jump past both an alarm and its deadline, `FAULT` gives a final `in-time … response=none` for a console that had no chance.
- **Advance in even steps.** If you step to the `next` that `STATUS` gives, the clock's stops show a side which of its frames were received.
- **Read the two frames that `FAULT` names,** by asking `FRAME` for each. It goes by text alone, so it would take `no overheating` for an alarm, or `leave safe mode` for the command.
- **Check whether a side ran out of quota.** `FAULT` ignores quotas, as `LATEST` and `WINDOWS` do. So `response=none` may follow a command that the relay refused with `ERR full`.
- **Stop the relay cleanly before you copy or restore its folder,** with Ctrl-C or SIGTERM, and wait for it to exit.
- **If a slow client is cut off, have it dial in again.** That can happen to one that reads very slowly behind a backlog of frames, and it loses nothing.

## What you can rely on
The relay's main rules are proved. That means that a program has checked its code for every possible timeline and frame, and not just for some examples.

- **No frame arrives too soon.** Each takes the time that the timeline gives it, and it's lost exactly when an outage touches it.
- **Nobody is credited with what they couldn't have known.** A frame that was lost or still in flight never counts as known, and every frame that had arrived does.
- **The chances to reply are exact.** A reply that leaves at the latest moment, or in a window, meets the deadline. One that leaves after the latest moment doesn't.
- **A fault is judged by the rules that "Faults" gives below.** No command counts as a response unless the alarm had reached its sender.
- **An answer that isn't marked `provisional` stands.** Nothing that happens later changes what `LATEST`, `WINDOWS` or `FAULT` has found.
- **Neither side gets a hint.** What the relay tells a side doesn't depend on frames that haven't reached it, or on outages that are still to come. A frame that does arrive can show that earlier ones were lost, and so can a clock that you step from one arrival to the next.
- **The past is fixed.** Only the board moves the clock, and never backward. No frame is changed once it's sent.

The proofs have limits. They're about the record, and the answers that are worked out from it. Reading your request, writing out the reply and keeping the record through a crash are only tested. The proofs also assume that the folder is undamaged, and they can't tell whether your timeline is what really happened. "The proofs and the tests", at the end, gives each exact promise and every limit.

## The protocol
Each request is a line, and the first is `HELLO token`. Any line but a `SEND` may have up to 1,024 bytes. A time is in seconds from the start of the timeline, with up to six decimal places, and at most 1000000000. A side is `ground` or `spacecraft`. A frame's id is its sender and its number, as in `ground-2`.

The relay hangs up without a word on a client that takes 30 seconds to finish a request, or 60 to begin its `HELLO`. It also does if a client stops reading for 60 seconds while its lines are backed up, so keep reading during a long burst of `SEND`s.

A client may write many requests at once, and their replies keep that order. The board gets each within 10 seconds of its request, or of the reply before it if that's later. That holds on the largest record and timeline, whatever the arguments and however many requests are waiting. It has two limits:
- **A slow disk.** Saving a change takes as long as the disk does, and the reply just before it in a burst may wait with it.
- **Dozens of busy board connections.** Connections take turns, one slow request at a time. Replies keep coming, but one connection can then wait longer than 10 seconds for its turn.

### The timeline
The board sends `LOAD`, up to 10,000 lines in any order, and `END`, all within 30 seconds. In the lines between, a `#` starts a comment. It can load another until the first frame is sent.

| Entry | Meaning |
|-|-|
| `TRAVEL time seconds` | A signal that leaves then takes this long, in either direction. Travel time drifts in a straight line between entries, and is steady after the last. |
| `RATE side time bits-per-second` | That side transmits at this rate from then on, even partway through a frame. It's written as a time is, and is above 0 and at most 1000000000000. |
| `OUTAGE side from until` | That side's antenna is out at `from`, and works again at `until`. |

`TRAVEL`, and each side's `RATE`, need an entry at 0.

### The console and the simulator
| Line | Meaning |
|-|-|
| `HELLO token [id]` | Signs in. The reply has the number of frames that this side has sent. Every frame that it has received follows, or just those after `id`. |
| `SEND time payload` | Sends a frame of 1 to 65,536 bytes. `time` is from the last `CLOCK` line. The reply is `OK id`, whatever will become of the frame. |
| `SEND id time payload` | The same, but safe to repeat. `id` has to be this side's next, which is one more than it has sent. |
| `SENT [id]` | A list of the frames that this side has sent, from any of its clients, or of those after `id`. |
| `FRAME id time payload` | From the relay: this frame arrived at that time. |
| `CLOCK time` | From the relay: the clock has moved, and every frame that arrived by then has been given. |

The relay's own lines may come before any reply, but never inside a list. A payload is the rest of its line. Any byte in it may be written as `%XX`, and `%` and line endings have to be. Each side has a quota of 200,000 frames, and of 128 MiB in all.

`SENT` has the lines, order and pages of the board's `FRAMES`, so it shows how long a frame waits for the transmitter:

    ground-2 sent=20 leaves=50 arrives=650.9 bytes=9 state=queued

A side is taken to know the travel times and its own rates, even those still to come, so a frame is listed with its times as soon as its `SEND` has been answered `OK`. Its state is `lost-leaving` once the clock has reached the first moment at which the side's own outage touches it as it leaves. Otherwise it's `queued` before `leaves`, `in-flight` before `arrives`, and then `unknown`. It's never `received` or `lost-arriving`, since a sender has no way to know whether the other side's antenna was working.

### The board
| Request | Reply |
|-|-|
| `ADVANCE time` | `OK time` |
| `STATUS` | The clock, how many frames each side has sent, and when the next will arrive |
| `FRAMES side [id]` | A list of the frames that the side has sent |
| `FIND side text [id]` | The same, but only those whose payload contains the text |
| `FRAME id` | One frame, with its payload |
| `KNEW id [id]` | A list of the frames that its sender had received when it sent this one |
| `LATEST id deadline bytes` | Whether a reply of that size to this frame could have arrived by the deadline |
| `WINDOWS id deadline bytes decide [time]` | A list of the windows in which that reply could have left |
| `FAULT side alarm command deadline bytes decide [id]` | Whether a fault could have been answered in time, and whether it was |

A list is `OK n` and then n lines. If it begins `OK 1000 more`, ask again with its last id, or for windows its last time, at the end of the request. A frame's state is `queued`, `in-flight`, `received`, `lost-leaving` or `lost-arriving`. A text is one word with a payload's escapes, as in `2%20over`, and its decoded bytes are compared exactly.

| `LATEST` replies | Meaning |
|-|-|
| `OK in-time known=… earliest=… latest=… margin=…` | The frame arrives at `known`, the transmitter is free at `earliest`, and the reply has to leave by `latest`. `margin` is from `known` to `latest`. An outage may still block some of the moments between, which `WINDOWS` shows. |
| `OK too-late known=… earliest=… latest=… short=…` | The reply would have had to leave `short` seconds before it could. |
| `OK unreachable` | No reply could meet the deadline, whenever it left. |
| `OK lost` | The frame never arrives. |

An `in-time` or `too-late` reply ends with the word `provisional` while `known` is later than the clock. Until then the frame's receiver can send things that hold up its reply, so `in-time` can turn into `too-late`. Any other `OK` is final.

### Windows
`decide` is the time to decide, written as a time is. The replier is *ready* that long after the frame arrives. What it sent before then holds up the reply, and what it sent then or later doesn't. `earliest` is the first moment at which it's ready and all of that has left.

A window is a whole unbroken run of microseconds, from `earliest` on, at which the reply could start to leave and be received by the deadline. Its line is `first=… last=…`, and includes both. Windows come in order. With `time`, only those that begin after it are listed.

The list's first line ends with `provisional` while ready is later than the clock, as in `OK 1000 more provisional`. A lost frame gives just `OK 0`.

### Faults
`alarm` and `command` are texts. An alarm is a frame from `side` that contains the first, and a command is one from the other side that contains the second. Either counts only if it was sent before the deadline.

Only the board can tell a new fault from a repeated alarm, so without `id` every alarm is taken to be about one fault. To judge a later one, find its first alarm with `FIND`, and give the id before that. Then only the frames after `id` count as alarms, for every part of the reply. Any id of that side will do.

If no alarm gets through, the reply is `OK unheard missed=n`, where n counts the alarms. Otherwise the first that isn't lost is judged, even while it's in flight:

    OK VERDICT alarm=id missed=n known=… DETAILS response=RESPONSE

`missed` counts the alarms before it, and `known` is its arrival. `earliest` is as for `WINDOWS`, and `latest` as for `LATEST`.

| VERDICT | DETAILS | Meaning |
|-|-|-|
| `in-time` | `earliest=… latest=… usable=…` | There's a window. `usable` is the sum of `last` minus `first` over all of them. |
| `too-late` | `earliest=… latest=… cause=…` | There's none. |
| `unreachable` | None | No reply could meet the deadline, whenever it left. |

`cause` is the first that fits:

| Cause | When |
|-|-|
| `alarm-queue` | `latest` is before the very first alarm's `arrives`, lost or not. But that alarm waited for its transmitter, and would have arrived by `latest` had it started to leave when it was sent. That goes by the rates and travel times, and ignores outages. |
| `link` | `latest` is before the very first alarm's `arrives`, lost or not. |
| `lost-alarms` | `latest` is before `known`. |
| `deciding` | `latest` is before ready. |
| `queue` | The replier was ready, but its own transmitter was busy. |

The response is the first command sent at or after `known` that isn't lost, or failing that the first such that is. RESPONSE is `none` if there's neither. Otherwise it's `met` (it arrives by the deadline), `late` or `lost`, and then `command=id took=…`, the time from `known` to its sending. It may be `met` whatever the verdict, since controllers may have decided faster or sent fewer bytes.

The reply ends with `provisional` while the clock is before the deadline, or before a judged alarm's ready.

### Errors
A refused request gets `ERR` and one of these words. It changes nothing, except perhaps after `ERR down`.

| Word | Meaning |
|-|-|
| `token` | The token in `HELLO` is wrong. |
| `busy` | The relay has no room for the connection, or your address has tried too many wrong tokens. Try again later. |
| `unknown` | Your role has no such request, or the line has too many or too few words, or isn't UTF-8. Any first line but a `HELLO` gets this too. |
| `long` | The line is over its limit, or the timeline has more than 10,000 lines. |
| `down` | The relay couldn't save the change, or can't be sure that it did. |
| `bad` | An argument is malformed or out of range, or is an id from the wrong side. |
| `missing` | There's no such frame. Or the id that `HELLO` or `KNEW` is to go on from isn't one that had been received. |
| `past` | `ADVANCE` would move the clock back. |
| `timeline` | The timeline is flawed, and the rest of the line says how. |
| `started` | A frame has been sent, so the timeline can't be replaced. |
| `unloaded` | No frame can be sent until the board has loaded a timeline. |
| `stale` | The time in `SEND` isn't the clock's. If the clock has moved, the new `CLOCK` line may come before this reply or after it. Once you have it, decide again what to send. |
| `full` | The frame doesn't fit in what's left of its side's quota. |
| `range` | The clock would run out before the frame had left. |
| `taken` | The record already has this very frame: its id, its time and its decoded payload. |
| `clash` | The record has that id, but with another time or payload. This frame wasn't sent. |
| `order` | The id in `SEND` is neither in the record nor the next. |

The relay closes the connection after any refused `HELLO`, and after `ERR unknown`, `ERR long`, `ERR busy` or `ERR down`.

### Sending a frame again
After `ERR down` or no reply, a frame may have been taken. `sent=` counts it even if it was still being saved, but not if the relay has yet to get to it, as in a burst. So name the id in any `SEND` that you might have to repeat. A side's only client can then dial in again, and repeat those lines unchanged, from the first that `sent=` doesn't count. A `SEND` with no id is a new frame every time.

Two `SEND`s that are alike in id, time and payload count as one, even from two consoles. The relay can't tell the second from a repeat.

A console that shares its side can't go by `sent=`, which counts the others' frames too. To repeat safely:
- Put something of its own in each payload, such as its name, unless one frame will do for two consoles that send the same thing.
- Wait for the reply to each `SEND` before sending the next. In a burst, one could clash and a later one go ahead of it.
- After `ERR down` or no reply, repeat that line unchanged, whatever `sent=` says and even if the clock has moved.
- `OK` or `ERR taken` means that the frame is sent. After `ERR clash` or `ERR stale` it isn't, so send it with the next id and the clock's time. `SENT` shows which ids are in use.

## The proofs and the tests
"What you can rely on" is the short form of this section.

### What's proved
The numbers are those of the rules in NOTES.md.

1. **Travel time.** No frame is recorded as arriving sooner than its sending time plus the travel time at that moment.
2. **Times and losses.**
   - Every saved frame has the times that the timeline gives it, for its own side, its own payload's size and its turn at the transmitter.
   - It's lost exactly when an outage touches it at the sender's antenna as it leaves, or at the receiver's as it arrives.
   - The record takes any well-formed frame, with its payload, except where "Errors" above says `taken`, `clash`, `order`, `unloaded`, `stale`, `full` or `range`. A refused frame changes nothing.
3. **What a sender knew.**
   - The frames that are found for `KNEW` are just those that had reached the sender when it sent. Those found for a station are just those that have reached it. None is lost or still in flight, and they're in order of arrival.
   - A response was sent only once the judged alarm had reached its sender. It's `met` exactly when it's received by the deadline.
4. **When a reply could have left.**
   - A reply that leaves at `latest` meets the deadline, and no later one does.
   - `earliest` is the first moment at which the replier is ready, and all that it sent before then has left. For `LATEST`, it's ready as soon as the frame arrives.
   - The verdict is `in-time` exactly when `earliest` is no later than `latest`, and `unreachable` only if no moment would do.
   - The windows hold exactly the moments from `earliest` on at which a reply would meet the deadline. They're in order, and none touches the next.
   - If `LATEST` says `in-time` and the reply is really sent at `latest`, it's received by the deadline. One that's really sent from `earliest` on is received by the deadline exactly when it's sent in a window. Neither is promised if the replier's quota is used up, or if it has sent something else since it was ready.
5. **What a station is told.**
   - Its welcome, the frames that it's given and the replies to its `SEND`, refusals included, depend only on what it may know. That's the clock, whether a timeline is loaded, and its own rates, queue and quota. It's also the id, sending time and payload of each frame that its side has sent, and the id, arrival time and payload of each that has reached it.
   - The frames that are found for its `SENT`, with their times and states, depend only on the clock, the travel times, its own frames and when its own antenna has been out so far. Nothing about the other side's antenna or frames changes them. Their times do show travel times and rates that are still to come.
   - None of those depends on an outage to come. They're the same in any two records that have the same clock, rates and travel times, the same frames leaving at the same times, and the same outages up to the clock.
6. **Who may do what.** Only a client that signed in with the board's token moves the clock or loads a timeline, and only a station sends a frame. The clock never goes back.
7. **The past.** Once a frame is sent, neither it nor the timeline changes.
8. **Sending again.**
   - A frame that names its id is saved under that id or not at all, so it's never saved twice.
   - It's refused as `taken` exactly when the record has that id with the same time and payload, and as `clash` when it has the id with another of either.
   - When it's accepted or refused as `taken`, the record has a frame with that id, time and payload.
9. **Rates.** A frame's last bit leaves at the first microsecond by which its side's rates since its start have carried all its bits. The times in rules 2 and 4 follow from that.
10. **Final answers.** An `OK` from `LATEST`, `WINDOWS` or `FAULT` that isn't provisional never changes, whatever is sent later and however far the clock moves. Each is provisional exactly when "The protocol" above says so.
11. **A side's own list.**
    - The frames that are found for a page of `SENT` are exactly that side's next ones after the id, once and in order. That part is checked on every call, as described below.
    - Each has its recorded times and size, and the state that "The console and the simulator" above gives it.
    - The code that answers `SENT` can only read the record, so it changes nothing there and uses no quota.

These are proved too:
- The frames that are found for `FIND` are just those that contain the text, in order.
- The alarm that `FAULT` judges, `missed`, the verdict with its times and cause, and the response are each what "Faults" above says of the record. `usable` adds up all the windows that rule 4 is about.

### Where the proofs stop
- They take the libraries' word for the store's tables, and for whose token is whose.
- They're about the record and the answers that are worked out from it. Reading requests and sending the answers are only tested, and a save can still fail with `ERR down`.
- Frames are found a page at a time, and the proofs are about one page: it leaves a frame out only if it has filled up with earlier ones. That going through the pages gives a whole list is only tested.
- Rules 2, 4 and 8 to 10, rule 5 for `SENT` and for outages to come, the states in rule 11, and `FAULT`'s finding assume that the record already kept the rules when it was opened, as an empty one does. Nothing checks its frames again then. An older relay's record will do too, but its frames keep their starting rate, so rules 2 and 9 say nothing of how long those took to leave.
- The folder's files aren't covered. If one is cut short after a crash, the relay may start with fewer frames and an earlier clock.
- For rules 5 and 6, a station's connection reaches the record only through the eight functions in src/gateway.stet. They're proved to give just the clock or what src/view.stet returns, for the station's own side, and to leave the clock alone. So a new method or command that reaches past them fails the build or a proof, whatever it's named. slow/planted_edits.py tries 15 such edits. These routes stay open:
  - An edit inside src/gateway.stet that hands the store another closure in place of one that has the claims. It couldn't call a new method or view, but it could read a field that had been made public, or call today's views as the other side.
  - A new rule in `State.rules`, which could refuse a `SEND` because of what's in flight.
  - The board's own code, which sees everything, passing it on by some other way than the record.
- Rule 5 is proved for the functions in src/view.stet. It says nothing of how long a reply takes, or of a failure that both sides share, such as a full disk. A frame that does arrive can show that earlier ones were lost, as NOTES.md explains.

### What's checked as it runs
If one of these checks failed, the connection would end with no answer:
- No frame comes twice in a page, and a page of `FRAMES` or `SENT` skips no number.
- A station is never given frames for a time beyond the clock.
- Each frame that `FIND`, `FAULT` or a repeated `SEND` reads is in the record. So is any payload or timeline that those or `SENT` read with a frame.

Rules 1 and 7, and that the clock never goes back, are checked before each change is saved, as well as proved.

### What's only tested
Tests try these on chosen and random cases, but nothing proves them:
- Reading timelines and requests, passing the right side and time to the proved functions, and writing replies, including `STATUS`, each frame's state as the board sees it, `margin`, `short` and the word `provisional`.
- Cutting the board's lists into pages, writing the word `more`, and going on from an id or a time.
- The board's `FRAMES` and `FRAME`.
- That `SENT`'s pages match those of `FRAMES`, that a frame is listed as soon as it's confirmed, and that no other line comes inside a list.
- Opening an older folder, and converting its rates.
- That a station is given every frame once, and before the `CLOCK` line that covers it.
- That a station's whole connection, and not just src/view.stet, gives it the same lines in two worlds that differ in what hasn't reached it, or in the outages to come.
- That confirmed frames and times survive crashes and power failures, and that clients can act at once.
- That `sent=` counts a frame that was being saved, and that repeating a burst gets each frame there once, as does the way to repeat on a shared side.
- The largest timeline, frames and quotas, through the built program, and that `FIND`, `WINDOWS` and `FAULT` answer within 10 seconds there.
- That a reply isn't held back by a burst of requests behind it, or on another connection. slow/many_requests.py times every reply of two long bursts on a full record.

The board's reports, the stations' lists, their feeds and resumed feeds are all compared with a slow model, on random timelines of up to eight `TRAVEL` entries.
