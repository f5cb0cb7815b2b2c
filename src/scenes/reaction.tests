// When a reply to a frame could have left.
import tasks
import server/scenarios
import ../main {
  advance, ask, described, hear, judge_wheel, load, load_deep_space, send_alarm, send_at,
  with_many_outages, with_overheating_wheel, with_relay,
}
import ../samples { plain_link }

with scenarios

// ## LATEST

test "a reply sent at the latest moment gets through, and one sent just after doesn't" {
  with_relay(() => {
    expect load("{plain_link}\nOUTAGE ground 350 450") == "OK"
    send_at("0", "spacecraft", "fault")
    expect ask("board", "LATEST spacecraft-1 500 4")
      == "OK in-time known=105 earliest=105 latest=345.999999 margin=240.999999 provisional"
    for size in ["0", "65537"] {
      expect ask("board", "LATEST spacecraft-1 500 {size}") == "ERR bad"
    }

    expect ask("board", "LATEST spacecraft-2 500 4") == "ERR missing"

    (time, gets_through) = each(("345.999999", true), ("346", false))
    send_at(time, "ground", "safe")
    advance("500")
    expect hear("spacecraft").contains("FRAME ground-1") == gets_through
  })
}

test "a verdict is provisional until the frame has arrived" {
  with_relay(() => {
    load_deep_space("RATE ground 0 7.8125")
    send_alarm()
    for (time, mark) in [("600.949999", " provisional"), ("600.95", "")] {
      advance(time)
      expect ask("board", "LATEST spacecraft-1 1800 9")
        == "OK in-time known=600.95 earliest=600.95 latest=1190.784 margin=589.834{mark}"
      expect ask("board", "LATEST spacecraft-1 1000 9")
        == "OK too-late known=600.95 earliest=600.95 latest=390.784 short=210.166{mark}"
      expect ask("board", "LATEST spacecraft-1 100 9") == "OK unreachable"
    }
  })
}

test "a frame that races the alarm's arrival can't change a verdict that isn't provisional" {
  with_relay(() => {
    load_deep_space("RATE ground 0 8")
    send_alarm()
    advance("600.949999")
    _ = hear("ground")
    request = "LATEST spacecraft-1 1800 9"
    (heard, verdict) = simulate(
      only: [],
      () => tasks.all(
        () => ask("ground", "SEND 600.949999 {"x".repeat(1_000)}"),
        () => ask("board", "ADVANCE 600.95\n{request}"),
      ),
    )

    expected = if heard.contains("OK ground-1") {
      "OK too-late known=600.95 earliest=1600.949999 latest=1191 short=409.949999"
    } else {
      "OK in-time known=600.95 earliest=600.95 latest=1191 margin=590.05"
    }

    expect verdict == "OK 600.95\n{expected}"
    send_at("600.95", "ground", "x".repeat(1_000))
    expect ask("board", request) == expected
  })
}

const falling_rate = "RATE ground 0 2000\nRATE ground 1000 8"

test "a frame slows down when the rate falls, and LATEST allows for that" {
  with_relay(() => {
    load_deep_space(falling_rate)
    send_alarm()
    advance("999.999999")
    expect ask("board", "LATEST spacecraft-1 1700 1000")
      == "OK in-time known=600.95 earliest=600.95 latest=996.4 margin=395.45"

    send_at("999.999999", "ground", "x".repeat(1_000))
    expect described("ground-1").contains(" leaves=999.999999 arrives=2599.99975 ")
  })
}

test "a frame that slows down can run into an outage" {
  with_relay(() => {
    load_deep_space("{falling_rate}\nOUTAGE ground 1050 1060")
    send_alarm()
    advance("996.4")
    expect ask("board", "LATEST spacecraft-1 1700 1000")
      == "OK in-time known=600.95 earliest=600.95 latest=996.199999 margin=395.249999"

    send_at("996.4", "ground", "x".repeat(1_000))
    expect described("ground-1").ends_with(" arrives=1700 bytes=1000 state=lost-leaving")
  })
}

// ## WINDOWS

test "WINDOWS lists when a reply could leave, and is provisional until the replier is ready" {
  with_overheating_wheel(() => {
    request = "WINDOWS spacecraft-4 1800 9 60"
    last_two = "first=1000 last=1099.099999\nfirst=1150 last=1199.1"
    all = "first=720.95 last=899.099999\n{last_two}"
    expect ask("board", request) == "OK 3 provisional\n{all}"
    expect ask("board", "WINDOWS spacecraft-1 1800 9 60") == "OK 0"
    advance("720.949999")
    expect ask("board", request) == "OK 3 provisional\n{all}"

    advance("720.95")
    expect ask("board", request) == "OK 3\n{all}"
    expect ask("board", "{request} 720.949999") == "OK 3\n{all}"
    for time in ["720.95", "800", "899.099999"] {
      expect ask("board", "{request} {time}") == "OK 2\n{last_two}"
    }

    expect ask("board", "WINDOWS spacecraft-4 1800 9 538.15")
      == "OK 1 provisional\nfirst=1199.1 last=1199.1"
    for decide in ["538.150001", "1000000000"] {
      expect ask("board", "WINDOWS spacecraft-4 1800 9 {decide}") == "OK 0 provisional"
    }
  })
}

test "WINDOWS refuses a malformed word, even about a frame that's lost or missing" {
  with_overheating_wheel(() => {
    id = each("spacecraft-1", "spacecraft-4", "spacecraft-6")
    for rest in ["1800 0 60", "1800 65537 60", "soon 9 60", "1800 9 -1", "1800 9 60 spacecraft-1"] {
      expect ask("board", "WINDOWS {id} {rest}") == "ERR bad"
    }

    expect ask("board", "WINDOWS spacecraft-6 1800 9 60") == "ERR missing"
  })
}

test "a long list of windows comes in pages" {
  with_many_outages(() => {
    request = "WINDOWS spacecraft-1 20000 1 0"
    expect ask("board", request).starts_with("OK 1000 more provisional\n")

    advance("20000")
    between = List.filled_by(1_499, i => "first={10 * i + 11} last={10 * i + 19}.899999")
    all: List<Text> = ["first=1.1 last=9.899999"] + between + ["first=15001 last=19998.9"]
    expect all[999] == "first=9991 last=9999.899999"
    expect ask("board", request) == "OK 1000 more\n{all[..1_000].join("\n")}"
    expect ask("board", "{request} 9999.899999") == "OK 501\n{all[1_000..].join("\n")}"
    expect ask("board", "{request} 5001") == "OK 1000\n{all[501..].join("\n")}"
  })
}

// ## LATEST, WINDOWS and FAULT together

test "a frame that arrives beyond the end of the clock is judged, but only provisionally" {
  with_relay(() => {
    load_deep_space("RATE ground 0 80")
    send_at("999999900", "spacecraft", "wheel 2 overheating")
    end = "1000000000"
    advance(end)
    expect ask("board", "STATUS") == "OK clock={end} ground=0 spacecraft=1 next=1000000500.95"

    (known, latest) = ("known=1000000500.95", "latest=999999399.1")
    expect ask("board", "LATEST spacecraft-1 {end} 9")
      == "OK too-late {known} earliest=1000000500.95 {latest} short=1101.85 provisional"
    expect ask("board", "WINDOWS spacecraft-1 {end} 9 {end}") == "OK 0 provisional"

    times = "{known} earliest=2000000500.95 {latest}"
    expect judge_wheel(end, decide: end)
      == "OK too-late alarm=spacecraft-1 missed=0 {times} cause=link response=none provisional"
  })
}

test "a transmitter that comes free during an outage has no chance until the outage ends" {
  with_relay(() => {
    load_deep_space("RATE ground 0 80\nOUTAGE ground 640 700")
    send_alarm()
    send_at("600", "ground", "x".repeat(500))
    advance("1800")

    (alarm, times) = ("alarm=spacecraft-1 missed=0", "known=600.95 earliest=650")
    expect ask("board", "LATEST spacecraft-1 1300.9 9")
      == "OK in-time {times} latest=700 margin=99.05"
    expect ask("board", "WINDOWS spacecraft-1 1300.9 9 0") == "OK 1\nfirst=700 last=700"
    expect judge_wheel("1300.9", decide: "0")
      == "OK in-time {alarm} {times} latest=700 usable=0 response=none"

    expect ask("board", "LATEST spacecraft-1 1300.899999 9")
      == "OK too-late {times} latest=639.099999 short=10.900001"
    expect ask("board", "WINDOWS spacecraft-1 1300.899999 9 0") == "OK 0"
    expect judge_wheel("1300.899999", decide: "0")
      == "OK too-late {alarm} {times} latest=639.099999 cause=queue response=none"
  })
}
