// Lists of frames: the board's, and a side's own.
import tasks
import server/scenarios
import ../main {
  advance, ask, dial, hear, load, load_deep_space, redial, restart, resume, send_alarm, send_at,
  with_overheating_wheel, with_relay,
}
import ../samples { plain_link }

with scenarios

// ## Going on from an id

test "a list by number goes on from any id, but one by arrival only from a frame that's in it" {
  with_relay(() => {
    load_deep_space("RATE ground 0 80")
    send_alarm()
    send_at("700", "ground", "safe mode")
    for request in [
      "FRAMES spacecraft spacecraft-0",
      "FIND spacecraft wheel spacecraft-0",
      "KNEW ground-1",
    ] {
      expect ask("board", request)
        == "OK 1\nspacecraft-1 sent=0 leaves=0 arrives=600.95 bytes=19 state=received"
    }

    expect ask("board", "KNEW ground-1 spacecraft-0") == "ERR missing"
    expect resume("console", "ground", "spacecraft-0") == "ERR missing"
    expect ask("board", "FRAMES spacecraft spacecraft-9223372036854775807") == "OK 0"
  })
}

// ## FIND

test "FIND lists the frames that contain a text, as FRAMES would" {
  with_overheating_wheel(() => {
    all = ask("board", "FRAMES spacecraft")
    lines = all.lines()
    expect lines[1] == "spacecraft-1 sent=0 leaves=0 arrives=600.95 bytes=19 state=lost-arriving"
    expect ask("board", "FIND spacecraft 2%20over")
      == ["OK 4", lines[1], lines[2], lines[4], lines[5]].join("\n")
    for id in ["spacecraft-2", "spacecraft-3"] {
      expect ask("board", "FIND spacecraft 2%20over {id}") == "OK 2\n{lines[4]}\n{lines[5]}"
    }

    for arguments in [
      "spacecraft Wheel",
      "ground wheel",
      "spacecraft w spacecraft-{Int.max_value()}",
    ] {
      expect ask("board", "FIND {arguments}") == "OK 0"
    }

    for arguments in ["spacecraft 50%", "moon wheel", "spacecraft wheel ground-1"] {
      expect ask("board", "FIND {arguments}") == "ERR bad"
    }
  })
}

test "FIND compares decoded bytes, however either side wrote them" {
  with_relay(() => {
    expect ask("board", "FIND ground x") == "OK 0"
    expect load(plain_link) == "OK"
    send_at("0", "ground", "50%25 a+b %c3%a9%c2%a0%ff%00")
    for text in ["0%25", "%350", "a+b", "é\u{a0}", "%A9", "%FF%00"] {
      expect ask("board", "FIND ground {text}").starts_with("OK 1\nground-1 ")
    }

    for text in ["25", "ff", "%25+a", "%00%00"] {
      expect ask("board", "FIND ground {text}") == "OK 0"
    }
  })
}

// ## SENT

test "a station lists its side's frames, from any of its clients and across a restart" {
  with_relay(() => {
    expect ask("ground", "SENT") == "OK 0"
    load_deep_space("RATE ground 0 80\nOUTAGE ground 100 110")
    expect ask("ground", "SENT") == "OK 0"

    send_at("0", "ground", "x".repeat(500))
    send_at("20", "ground", "safe mode")
    upload = "ground-1 sent=0 leaves=0 arrives=650 bytes=500 state=in-flight"
    command = "ground-2 sent=20 leaves=50 arrives=650.9 bytes=9"
    expect ask("ground", "SENT") == "OK 2\n{upload}\n{command} state=queued"
    advance("50")
    expect hear("ground") == "CLOCK 50"
    expect ask("ground", "SENT") == "OK 2\n{upload}\n{command} state=in-flight"

    send_at("100", "ground", "safe mode")
    advance("120")
    for side in ["ground", "spacecraft"] { _ = hear(side) }
    lost = "ground-3 sent=100 leaves=100 arrives=700.9 bytes=9 state=lost-leaving"
    expect ask("ground", "SENT ground-2") == "OK 1\n{lost}"
    for number in [3, 9, Int.max_value()] { expect ask("ground", "SENT ground-{number}") == "OK 0" }

    expect ask("spacecraft", "SENT") == "OK 0"
    expect ask("spacecraft", "SEND 120 wheel 2 overheating\nSENT") == """
      OK spacecraft-1
      OK 1
      spacecraft-1 sent=120 leaves=120 arrives=720.95 bytes=19 state=in-flight
      """
    for request in ["SENT", "SENT ground-0"] {
      expect ask("ground", request) == "OK 3\n{upload}\n{command} state=in-flight\n{lost}"
    }

    restart()
    _ = redial("ground")
    _ = dial("console", "ground")
    expect ask("ground", "SEND 120 start slew") == "OK ground-4"
    expect ask("console", "SENT ground-3")
      == "OK 1\nground-4 sent=120 leaves=120 arrives=721 bytes=10 state=in-flight"
  })
}

test "SENT refuses an id that isn't one of the side's own, and isn't the board's request" {
  with_relay(() => {
    (side, other) = each(("ground", "spacecraft"), ("spacecraft", "ground"))
    for id in ["{other}-1", "{side}-x", side, "{side}--1", "{side}-{"9".repeat(20)}"] {
      expect ask(side, "SENT {id}") == "ERR bad"
    }

    expect ask(side, each("FRAMES {side}", "SENTRY")) == "ERR unknown"
    expect ask("board", "SENT") == "ERR unknown"
  })
}

test "a side's frames come in the same pages as the board's" {
  with_relay(() => {
    load_deep_space("RATE ground 0 80")
    for number in 1..=1_001 { expect ask("ground", "SEND 0 x") == "OK ground-{number}" }

    first_page = ask("ground", "SENT")
    lines = first_page.lines()
    expect lines.size == 1_001
    expect lines[0] == "OK 1000 more"
    expect lines[1] == "ground-1 sent=0 leaves=0 arrives=600.1 bytes=1 state=in-flight"
    expect lines[1_000] == "ground-1000 sent=0 leaves=99.9 arrives=700 bytes=1 state=queued"
    expect first_page == ask("board", "FRAMES ground")

    last = "ground-1001 sent=0 leaves=100 arrives=700.1 bytes=1 state=queued"
    expect ask("ground", "SENT ground-1000") == "OK 1\n{last}"
    expect ask("ground", "SENT ground-1") == "OK 1000\n{lines[2..].join("\n")}\n{last}"
  })
}

test "SENT doesn't say whether a frame was received, though the board can see it" {
  with_relay(() => {
    (side, other) = each(("ground", "spacecraft"), ("spacecraft", "ground"))
    (outage, fate) = each(("", "received"), ("OUTAGE {other} 100 110", "lost-arriving"))
    expect load("{plain_link}\n{outage}") == "OK"
    send_at("0", side, "x")
    frame = "{side}-1 sent=0 leaves=0 arrives=101 bytes=1"
    expect ask(side, "SENT") == "OK 1\n{frame} state=in-flight"

    advance("101")
    expect hear(side) == "CLOCK 101"
    expect ask(side, "SENT") == "OK 1\n{frame} state=unknown"
    expect ask("board", "FRAMES {side}") == "OK 1\n{frame} state={fate}"
  })
}

// Moves the clock, and returns what the console's SENT then says of the frames after `id`.
fn advance_and_list(time: Str, id: Str) -> Text {
  advance(time)
  _ = hear("ground")
  ask("ground", "SENT {id}")
}

test "SENT shows a frame as lost only once the side's outage has touched it" {
  with_relay(() => {
    load_deep_space("RATE ground 0 80\nOUTAGE ground 50 60")
    for size in [490, 14] { send_at("0", "ground", "x".repeat(size)) }
    second = "ground-2 sent=0 leaves=49 arrives=650.4 bytes=14"
    expect ask("board", "FRAMES ground ground-1") == "OK 1\n{second} state=lost-leaving"
    for (time, state) in [
      ("0", "queued"),
      ("49", "in-flight"),
      ("49.999999", "in-flight"),
      ("50", "lost-leaving"),
    ] {
      expect advance_and_list(time, "ground-1") == "OK 1\n{second} state={state}"
    }

    // The outage has begun, but it might still end before this one leaves.
    send_at("50", "ground", "safe mode")
    third = "ground-3 sent=50 leaves=50.4 arrives=651.3 bytes=9"
    for (time, state) in [("50", "queued"), ("50.399999", "queued"), ("50.4", "lost-leaving")] {
      expect advance_and_list(time, "ground-2") == "OK 1\n{third} state={state}"
    }

    expect advance_and_list("700", "") == """
      OK 3
      ground-1 sent=0 leaves=0 arrives=649 bytes=490 state=unknown
      {second} state=lost-leaving
      {third} state=lost-leaving
      """
  })
}

test "asking for the list changes nothing, and works while nothing can be saved" {
  with_relay(() => {
    expect load(plain_link) == "OK"
    send_at("0", "ground", "x")
    scenarios.set_disk_fault(:error, optional: true)  // Nothing should run into it.
    for _ in 0..3 { expect ask("ground", "SENT").starts_with("OK 1\nground-1 ") }

    scenarios.set_disk_fault(:ok)
    expect ask("board", "STATUS") == "OK clock=0 ground=1 spacecraft=0 next=101"
    expect ask("ground", "SEND 0 x") == "OK ground-2"
  })
}

test "consoles that send and list at once each see their own frame, and all before it" {
  with_relay(() => {
    expect load(plain_link) == "OK"
    for i in 0..3 { _ = dial("console-{i}", "ground") }
    replies =
      simulate(only: [], () => tasks.map_index(3, i => ask("console-{i}", "SEND 0 x\nSENT")))

    all = ask("board", "FRAMES ground")
    for i, reply in replies.sorted() {
      count = reply.lines().size - 2
      expect count > i
      expect reply == "OK ground-{i + 1}\nOK {count}\n{all.lines()[1..count + 1].join("\n")}"
    }
  })
}

test "the relay's own lines never come inside a list that races the clock" {
  with_relay(() => {
    expect load(plain_link) == "OK"
    for side in ["spacecraft", "ground", "ground"] { send_at("0", side, "x") }
    before = "{ask("ground", "SENT")}\n"
    (heard, _) = simulate(
      only: [],
      () => tasks.all(() => ask("ground", "SENT\nSENT\nSENT"), () => advance("101")),
    )

    all = "{heard}\n{hear("ground")}\n"
    after = "{ask("ground", "SENT")}\n"
    expect before != after
    expect all.count(before) + all.count(after) == 3
    expect all.replace(before, "").replace(after, "").trim()
      == "FRAME spacecraft-1 101 x\nCLOCK 101"
  })
}
