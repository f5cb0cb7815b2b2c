// What the record keeps through a shutdown, a failure or an upgrade.
import tasks
import server/scenarios { send_sigterm }
import ../main {
  ask, described, dial, hear, hello, judge_wheel, load, redial, restart, send_at, with_relay,
  with_relay_on,
}
import ../samples { plain_link }

with scenarios

// ## Shutdowns and failures

test "a shutdown doesn't wait for idle clients" {
  with_relay(() => {
    since = scenarios.checkpoint()
    send_sigterm()
    expect since.exit_codes() == [0]
    expect scenarios.checkpoint().at - since.at < 1_000
  })
}

test "the clock never goes back, even after a power failure" {
  with_relay(() => {
    expect ask("board", "ADVANCE 12.50") == "OK 12.5"
    expect ask("board", "ADVANCE 12.5") == "OK 12.5"
    expect ask("board", "ADVANCE soon") == "ERR bad"

    restart()
    expect ask("board", "ADVANCE 12.499999") == "ERR past"
  })
}

test "the record survives a power failure" {
  with_relay(() => {
    expect load(plain_link) == "OK"
    send_at("0", "spacecraft", "fault")
    send_at("105", "ground", "safe")

    restart()
    fault = "spacecraft-1 sent=0 leaves=0 arrives=105 bytes=5 state=received"
    expect ask("board", "STATUS") == "OK clock=105 ground=1 spacecraft=1 next=209"
    expect ask("board", "FRAME spacecraft-1") == "OK {fault} payload=fault"
    for request in ["FRAMES spacecraft", "KNEW ground-1"] {
      expect ask("board", request) == "OK 1\n{fault}"
      expect ask("board", "{request} spacecraft-1") == "OK 0"
    }
  })
}

test "a station can sign in and get its frames while nothing can be saved" {
  with_relay(() => {
    expect load(plain_link) == "OK"
    send_at("0", "spacecraft", "fault")
    send_at("200", "ground", "safe")
    scenarios.set_disk_fault(each(:full, :error))
    expect ask("ground", "SEND 200 again") == "ERR down"
    expect redial("ground") == "OK ground sent=1\nFRAME spacecraft-1 105 fault\nCLOCK 200"
  })
}

// This runs many times, with a crash, a power loss or a disk fault at each write in turn.
test "whatever fails, a confirmed frame arrives once, and the welcome says if one was taken" {
  with_relay(() => {
    expect load(plain_link) == "OK"
    reply = simulate(() => ask("ground", "SEND 0 safe"))

    welcome = dial("ground again", "ground")
    was_taken = welcome == "OK ground sent=1\nCLOCK 0"
    expect was_taken or (welcome == "OK ground sent=0\nCLOCK 0" and reply != "OK ground-1")

    expect ask("board again", "{hello("board")}\nADVANCE 999") == "OK board\nOK 999"
    frames = if was_taken { "FRAME ground-1 104 safe\n" } else { "" }
    expect dial("spacecraft again", "spacecraft") == "OK spacecraft sent=0\n{frames}CLOCK 999"
  })
}

test "whatever fails, a time or a frame that a station has heard isn't taken back" {
  with_relay(() => {
    expect load(plain_link) == "OK"
    send_at("0", "spacecraft", "fault")
    (reply, heard) =
      simulate(() => tasks.all(() => ask("board", "ADVANCE 200"), () => hear("ground")))

    welcome = dial("ground again", "ground")
    has_moved = welcome == "OK ground sent=0\nFRAME spacecraft-1 105 fault\nCLOCK 200"
    expect has_moved
      or (welcome == "OK ground sent=0\nCLOCK 0" and reply != "OK 200" and heard == "")
  })
}

// This runs many times, with a crash, a power loss or a disk fault at each write in turn.
test "whatever fails, a frame that was confirmed or listed stays in the list" {
  with_relay(() => {
    expect load(plain_link) == "OK"
    _ = dial("console", "ground")
    (reply, seen) =
      simulate(() => tasks.all(() => ask("ground", "SEND 0 x"), () => ask("console", "SENT")))

    _ = dial("ground again", "ground")
    list = ask("ground again", "SENT")
    expect list == "OK 1\nground-1 sent=0 leaves=0 arrives=101 bytes=1 state=in-flight"
      or (list == "OK 0" and reply != "OK ground-1" and not seen.contains("ground-1"))
  })
}

// ## Older folders

// The relay saved these when a frame kept its starting rate, and a rate was any whole number. In
// two, the spacecraft has sent the alarm, and the ground 1,000 bytes at 999.999999. The ground's
// rate goes from 2000 to 8 at 1,000 seconds in falling_rate, and is 9223372036854775807 and then
// 1000000000001 in huge_rates. In rising_rate, the spacecraft has sent the alarm twice at 0, and
// its rate goes from 8 to 160 at one second. They're without the store's reserved space and its
// secret, which it makes again.
const older_folders: [(Str, [u8])] = embed "../older_folders/"

fn with_older_folder(name: Str, scenario: fn()) {
  files = older_folders.filter(((path, _)) => path.starts_with(name))
  paths = files.map(((path, _)) => path.replace(name, "data"))
  with_relay_on(List.filled_by(files.size, i => (paths[i][..], files[i].1)), scenario)
}

test "an older folder's frames keep their times, and new ones queue behind them at today's rates" {
  with_older_folder("falling_rate", () => {
    expect ask("board", "LATEST spacecraft-1 1700 1000")
      == "OK in-time known=600.95 earliest=600.95 latest=996.4 margin=395.45"
    expect ask("ground", "SEND 999.999999 safe mode") == "OK ground-2"

    if each(false, true) { restart() }

    expect ask("board", "FRAMES ground") == """
      OK 2
      ground-1 sent=999.999999 leaves=999.999999 arrives=1603.999999 bytes=1000 state=in-flight
      ground-2 sent=999.999999 leaves=1003.999999 arrives=1612.999999 bytes=9 state=queued
      """
    _ = redial("ground")
    expect ask("ground", "SENT") == ask("board", "FRAMES ground")
    expect ask("board", "LATEST spacecraft-1 1700 1000").contains(" latest=996.4 ")
  })
}

test "a fault in an older folder is judged behind the queue as it was recorded" {
  with_older_folder("falling_rate", () => {
    times = "known=600.95 earliest=1003.999999 latest=1091 usable=87.000001"
    response = "met command=ground-1 took=399.049999"
    expect ask("board", "FAULT spacecraft overheat x 1700 9 400")
      == "OK in-time alarm=spacecraft-1 missed=0 {times} response={response} provisional"
  })
}

// By today's rules, either alarm would have arrived at 601.9 had it left at once.
test "an alarm in an older folder is held up by its queue only if it waited, at today's rates" {
  with_older_folder("rising_rate", () => {
    first = "OK too-late alarm=spacecraft-1 missed=0 known=619 earliest=679"
    expect judge_wheel("1202.8") == "{first} latest=601.9 cause=link response=none provisional"

    second = "OK too-late alarm=spacecraft-2 missed=0 known=619.95 earliest=679.95"
    expect judge_wheel("1202.799999", after: "spacecraft-1")
      == "{second} latest=601.899999 cause=link response=none provisional"
    expect judge_wheel("1202.8", after: "spacecraft-1")
      == "{second} latest=601.9 cause=alarm-queue response=none provisional"
  })
}

test "an older folder's rates that are above the limit give the same times" {
  with_older_folder("huge_rates", () => {
    expect ask("board", "LATEST spacecraft-1 1700 1000")
      == "OK in-time known=600.95 earliest=600.95 latest=1099.999999 margin=499.049999"
    expect ask("board", "LATEST spacecraft-1 1500 65536").contains(" latest=899.999999 ")
    send_at("999.999999", "ground", "x".repeat(65_536))
    expect described("ground-2").contains(" leaves=1000 arrives=1600.000001 ")
  })
}
