// FAULT, from the first alarm to the command that was really sent.
import tasks
import server/scenarios
import ../main {
  advance, ask, hear, judge_wheel, load_deep_space, send_alarm, send_at, with_many_outages,
  with_overheating_wheel, with_relay,
}

with scenarios

const wheel_alarm = "alarm=spacecraft-4 missed=2 known=660.95"

// ## The alarm and the verdict

test "FAULT refuses a malformed word even if there's no alarm, and needs no timeline" {
  with_relay(() => {
    for arguments in [
      "moon overheat safe 1800 9 60",
      "spacecraft 50% safe 1800 9 60",
      "spacecraft overheat %zz 1800 9 60",
      "spacecraft overheat safe soon 9 60",
      "spacecraft overheat safe 1800 0 60",
      "spacecraft overheat safe 1800 9 -1",
      "spacecraft overheat safe 1800 9 60 0",
    ] {
      expect ask("board", "FAULT {arguments}") == "ERR bad"
    }

    expect judge_wheel("1800") == "OK unheard missed=0 provisional"
    expect judge_wheel("0") == "OK unheard missed=0"
  })
}

test "FAULT judges a fault's second time, from the alarms after an id" {
  with_relay(() => {
    load_deep_space("RATE ground 0 80")
    send_alarm()
    send_at("700", "ground", "safe mode")
    send_at("9000", "spacecraft", "wheel 2 overheating")
    advance("11000")

    first = "alarm=spacecraft-1 missed=0 known=600.95 earliest=660.95 latest=9399.1"
    answered = "OK in-time {first} usable=8738.15 response=met command=ground-1 took=99.05"
    expect judge_wheel("10000") == answered
    expect judge_wheel("10000", after: "spacecraft-0") == answered

    second = "alarm=spacecraft-2 missed=0 known=9600.95 earliest=9660.95"
    expect judge_wheel("10000", after: "spacecraft-1")
      == "OK too-late {second} latest=9399.1 cause=link response=none"
    expect judge_wheel("11000", after: "spacecraft-1")
      == "OK in-time {second} latest=10399.1 usable=738.15 response=none"
    for number in [2, 9, Int.max_value()] {
      expect judge_wheel("11000", after: "spacecraft-{number}") == "OK unheard missed=0"
    }

    for id in ["ground-1", "spacecraft-x"] { expect judge_wheel("11000", after: id) == "ERR bad" }
    expect judge_wheel("11000", after: "spacecraft-1 spacecraft-2") == "ERR unknown"
  })
}

test "the usable time counts every window, and not just a page of them" {
  with_many_outages(() => {
    advance("20000")
    times = "known=1.1 earliest=1.1 latest=19998.9 usable=18347.7985"
    expect ask("board", "FAULT spacecraft x x 20000 1 0")
      == "OK in-time alarm=spacecraft-1 missed=0 {times} response=none"
  })
}

// ## The cause

test "FAULT says why it was too late" {
  with_overheating_wheel(() => {
    advance("1800")
    for (deadline, latest, cause) in [
      ("1321.849999", "720.949999", "deciding"),
      ("1300", "699.1", "deciding"),
      ("1261.85", "660.95", "deciding"),
      ("1261.849999", "660.949999", "lost-alarms"),
      ("1250", "649.1", "lost-alarms"),
      ("1200", "589.099999", "link"),
    ] {
      expect judge_wheel(deadline)
        == "OK too-late {wheel_alarm} earliest=720.95 latest={latest} cause={cause} response=none"
    }

    expect judge_wheel("500") == "OK unreachable {wheel_alarm} response=none"
    expect judge_wheel("60") == "OK unheard missed=2"
    expect ask("board", "FAULT spacecraft fire safe 1800.000001 9 60")
      == "OK unheard missed=0 provisional"

    // The deadline has passed, but the ground isn't ready until a microsecond from now.
    expect judge_wheel("500", "1139.050001").ends_with(" response=none provisional")
    expect judge_wheel("500", "1139.05").ends_with(" response=none")
  })
}

test "an upload holds up the command only if it was sent before the ground was ready" {
  with_overheating_wheel(() => {
    send_at("700", "ground", "x".repeat(5_000))
    advance("1800")
    expect judge_wheel("1800", "39.05")
      == "OK in-time {wheel_alarm} earliest=700 latest=1199.1 usable=347.299998 response=none"
    expect judge_wheel("1800", "39.050001")
      == "OK too-late {wheel_alarm} earliest=1200 latest=1199.1 cause=queue response=none"
    expect ask("board", "LATEST spacecraft-4 1800 9")
      == "OK in-time known=660.95 earliest=660.95 latest=1199.1 margin=538.15"
  })
}

// The alarm waits for 1,000 seconds. Without the download, it would have arrived at 600.95.
fn send_alarm_behind_download() {
  send_at("0", "spacecraft", "x".repeat(20_000))
  send_alarm()
}

test "FAULT blames the alarm's own queue where the link would have been fast enough" {
  with_relay(() => {
    load_deep_space("RATE ground 0 80")
    send_alarm_behind_download()
    advance("2300")
    verdict = "OK too-late alarm=spacecraft-2 missed=0 known=1600.95 earliest=1660.95"
    for (deadline, latest, cause) in [
      ("1201.849999", "600.949999", "link"),
      ("1201.85", "600.95", "alarm-queue"),
      ("1800", "1199.1", "alarm-queue"),
      ("2201.849999", "1600.949999", "alarm-queue"),
      ("2201.85", "1600.95", "deciding"),
    ] {
      expect judge_wheel(deadline) == "{verdict} latest={latest} cause={cause} response=none"
    }
  })
}

test "the very first alarm's wait counts, even if that alarm is lost or an outage would lose it" {
  with_relay(() => {
    outage = each("", "OUTAGE spacecraft 0 1", "OUTAGE ground 600 601")
    load_deep_space("RATE ground 0 80\nOUTAGE spacecraft 1000 1001\n{outage}")
    send_alarm_behind_download()
    send_at("1100", "spacecraft", "wheel 2 overheating")
    advance("2300")
    (verdict, times) = ("OK too-late alarm=spacecraft-3", "known=1700.95 earliest=1760.95")
    expect judge_wheel("1800")
      == "{verdict} missed=1 {times} latest=1199.1 cause=alarm-queue response=none"
    expect judge_wheel("1800", after: "spacecraft-2")
      == "{verdict} missed=0 {times} latest=1199.1 cause=link response=none"
    expect judge_wheel("2250")
      == "{verdict} missed=1 {times} latest=1649.1 cause=lost-alarms response=none"
  })
}

test "the ground's own alarm is judged too, at the rates that it would have met had it not waited" {
  with_relay(() => {
    load_deep_space("RATE ground 0 80\nRATE ground 1 8\nRATE ground 100 80")
    for payload in ["x".repeat(109), "debris warning"] { send_at("0", "ground", payload) }
    send_at("750", "spacecraft", "dodging")
    advance("1400")
    alarm = "alarm=ground-2 missed=0 known=701.4 earliest=711.4"
    for (deadline, verdict, details) in [
      ("1205.349999", "too-late", "latest=604.999999 cause=link response=late"),
      ("1205.35", "too-late", "latest=605 cause=alarm-queue response=late"),
      ("1400", "in-time", "latest=799.65 usable=88.25 response=met"),
    ] {
      expect ask("board", "FAULT ground debris dodg {deadline} 7 10")
        == "OK {verdict} {alarm} {details} command=spacecraft-1 took=48.6"
    }
  })
}

// ## The response

test "FAULT reports the command that was really sent once the alarm had arrived" {
  with_overheating_wheel(() => {
    verdict = "OK in-time {wheel_alarm} earliest=720.95 latest=1199.1 usable=326.349998"
    send_at("660.949999", "ground", "safe mode")
    expect judge_wheel("1800") == "{verdict} response=none provisional"
    send_at("950", "ground", "safe mode")
    expect judge_wheel("1800") == "{verdict} response=lost command=ground-2 took=289.05 provisional"

    send_at("1160", "ground", "safe mode")
    response = "command=ground-3 took=499.05"
    advance("1799.999999")
    expect judge_wheel("1800") == "{verdict} response=met {response} provisional"
    advance("1800")
    expect judge_wheel("1800") == "{verdict} response=met {response}"
    times = "earliest=720.95 latest=1159.999999 usable=287.249997"
    expect judge_wheel("1760.899999") == "OK in-time {wheel_alarm} {times} response=late {response}"
    expect judge_wheel("1760.9").ends_with(" response=met {response}")
  })
}

test "a command that's sent as the alarm arrives can meet the deadline, whatever the verdict" {
  with_overheating_wheel(() => {
    send_at("660.95", "ground", "safe mode")
    reply = judge_wheel("1300")
    expect reply.starts_with("OK too-late ")
    expect reply.ends_with(" cause=deciding response=met command=ground-1 took=0 provisional")
  })
}

test "a command that races the deadline can't change a finding that isn't provisional" {
  with_overheating_wheel(() => {
    advance("1299.999999")
    _ = hear("ground")
    request = "FAULT spacecraft overheat safe 1300 9 60"
    (heard, finding) = simulate(
      only: [],
      () => tasks.all(
        () => ask("ground", "SEND 1299.999999 safe mode"),
        () => ask("board", "ADVANCE 1300\n{request}"),
      ),
    )

    response = if heard.contains("OK ground-1") {
      "late command=ground-1 took=639.049999"
    } else {
      "none"
    }

    times = "earliest=720.95 latest=699.1 cause=deciding"
    expected = "OK too-late {wheel_alarm} {times} response={response}"
    expect finding == "OK 1300\n{expected}"
    send_at("1300", "ground", "safe mode")
    expect ask("board", request) == expected
  })
}
