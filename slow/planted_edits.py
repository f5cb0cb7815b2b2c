#!/usr/bin/env python3
# Plants edits that let a station reach past its view, each in a fresh copy of the project, and
# sees that a claim or a limit refuses every one. Run it after a change to those.
import pathlib
import re
import shutil
import subprocess
import sys
import tempfile

PROJECT = pathlib.Path(__file__).resolve().parent.parent

NEW_METHODS = """
pub fn State.jump(edit self) { @clock = max(@clock, 700_000_000) }

pub fn State.peek(self, side: Side) -> Int {
  if side is :ground { @from_spacecraft.frames.size() } else { @from_ground.frames.size() }
}
"""

NEW_VIEWS = """
pub fn jump(edit state: State) { state.jump() }

pub fn peek(state: State, side: Side) -> Int { state.peek(side) }
"""

# An edit is a list of insertions. Each is a file, a text in it, and what to put before that text.
IMPORTS = ("station.stet", "import ./words\n", "import server/rules\n")
COUNT = "pub fn count() -> Int { database.state().peek(:ground) }\n"


def command(line, reply):
    start = '  arguments = line.strip_prefix("SEND ")'
    return ("station.stet", start, f'  if line == "{line}" {{ return "{{{reply}}}" }}\n')


def change(statement):
    return f"state.database.change(rules.no_caller(), (record, _) => {{ {statement}; 0 }})"


def in_send(statement):
    start = "  database.change(rules.no_caller(), (state, _) => {\n    claim state.clock"
    return ("gateway.stet", start, f'  if now == 7 {{ return "{{{change(statement)}}}" }}\n')


EDITS = {
    "a command moves the clock": [IMPORTS, command("JUMP 700", change("record.jump()"))],
    "a command counts frames": [command("PEEK", "state.database.state().peek(side)")],
    "a command moves the clock by a new view": [
        IMPORTS,
        command("JUMP 700", change("view.jump(edit record)")),
    ],
    "a command counts frames by a new view": [
        command("PEEK", "view.peek(state.database.state(), side)")
    ],
    "a command calls a method that fetches the record itself": [
        ("state.stet", "// ## Changing", COUNT),
        command("PEEK", "state.count()"),
    ],
    "a command calls a new function of the board's": [
        ("board.stet", "fn load(", COUNT),
        ("station.stet", "import ./words\n", "import ./board\n"),
        command("PEEK", "board.count()"),
    ],
    "a command asks as the other side": [command("PEEK", "gateway.welcome(side.other(), none)")],
    "a command lists the other side's frames": [
        command("PEEK", "gateway.own_frames(side.other(), none).reply(entry => entry.line())")
    ],
    "SENT says that the other side's antenna lost a frame": [
        (
            "view.stet",
            "  if state.clock < frame.passage.leaving.first",
            "  if frame.passage.fate is :lost_arriving { return :lost_arriving }\n",
        )
    ],
    "SENT says that an outage to come will lose a frame": [
        (
            "view.stet",
            "  if state.clock < frame.passage.leaving.first",
            "  if frame.passage.fate is :lost_leaving { return :lost_leaving }\n",
        )
    ],
    "a stranger asks as a side": [
        ("talk.stet", "import ./words\n", "import ./gateway\n"),
        (
            "talk.stet",
            "  greeting = words.split(line)",
            '  if line == "PEEK" {\n'
            '    connection.send(gateway.welcome(:ground, none) catch _ { "" })\n  }\n',
        ),
    ],
    "a SEND moves the clock": [
        ("gateway.stet", "    view.send(edit state", '    if now == 7 { state.jump() }\n')
    ],
    "a SEND moves the clock by a second change": [in_send("view.jump(edit record)")],
    "every change moves the clock": [
        (
            "state.stet",
            "  fn rules(",
            "  fn add_to_change(_was: State, edit after: State, edit _tx: saved_state.Tx) {\n"
            "    after.jump()\n  }\n\n",
        )
    ],
    "the welcome counts frames by a new method": [
        ("view.stet", "  if after is some(number)", '  if state.peek(side) == 9 { return "9" }\n')
    ],
}

# What check says of a broken limit. An edit that merely doesn't compile would show nothing.
REFUSALS = {"other-route", "over-limits"}


def stet(action, folder):
    run = subprocess.run(["stet", *action.split()], cwd=folder, capture_output=True, text=True)
    return run.returncode == 0, run.stdout + run.stderr


def is_refused(edit):
    with tempfile.TemporaryDirectory() as temporary:
        folder = pathlib.Path(temporary) / "relay"
        shutil.copytree(PROJECT, folder, ignore=shutil.ignore_patterns(".git", "tmp", "data"))
        for file, code in [("state.stet", NEW_METHODS), ("view.stet", NEW_VIEWS)]:
            with open(folder / "src" / file, "a") as source:
                source.write(code)

        for file, anchor, addition in edit:
            path = folder / "src" / file
            source = path.read_text()
            assert source.count(anchor) == 1, f"{file} no longer has {anchor!r} just once"
            path.write_text(source.replace(anchor, addition + anchor))

        is_checked, output = stet("check --fix", folder)
        if not is_checked:
            errors = set(re.findall(r": error: ([\w-]+):", output))
            assert errors and errors <= REFUSALS, output
            return True

        return not stet("prove", folder)[0]


assert not is_refused([]), "the new methods and views are harmless while nothing calls them"
missed = [name for name, edit in EDITS.items() if not is_refused(edit)]
for name in missed:
    print(f"not caught: {name}")

print(f"{len(EDITS) - len(missed)} of {len(EDITS)} edits were caught")
sys.exit(1 if missed else 0)
