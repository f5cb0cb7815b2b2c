#!/usr/bin/env python3
# Plants edits that let a station reach past its view, each in a fresh copy of the project, and
# sees that a claim refuses every one. Run it after a change to those claims.
import pathlib
import shutil
import subprocess
import sys
import tempfile

PROJECT = pathlib.Path(__file__).resolve().parent.parent

NEW_METHODS = """
pub fn State.jump(edit self) { if @clock < 700_000_000 { @clock = 700_000_000 } }

pub fn State.peek(self, side: Side) -> Int {
  if side is :ground { @from_spacecraft.frames.size() } else { @from_ground.frames.size() }
}
"""

NEW_VIEW = """
pub fn peek(state: State, side: Side) -> Int { state.peek(side) }
"""


# An edit is a file, a text in it, and what to put after that text.
def command(line, body):
    start = "fn respond(side: Side, line: [u8]) -> Text {\n"
    return ("station.stet", start, f'  if line == "{line}" {{\n    {body}\n  }}\n')


EDITS = {
    "a command moves the clock": command(
        "JUMP 700",
        'database.change(rules.no_caller(), (state, _) => state.jump())\n    return "OK"',
    ),
    "a command counts frames": command("PEEK", 'return "{database.state().peek(side)}"'),
    "a command counts frames by a new view": command(
        "PEEK", 'return "{view.peek(database.state(), side)}"'
    ),
}


def stet(action, folder):
    run = subprocess.run(["stet", *action.split()], cwd=folder, capture_output=True, text=True)
    return run.returncode, run.stdout + run.stderr


def is_refused(file, anchor, addition):
    with tempfile.TemporaryDirectory() as temporary:
        folder = pathlib.Path(temporary) / "relay"
        shutil.copytree(PROJECT, folder, ignore=shutil.ignore_patterns(".git", "tmp", "data"))
        for name, code in [("state.stet", NEW_METHODS), ("view.stet", NEW_VIEW)]:
            with open(folder / "src" / name, "a") as source:
                source.write(code)

        path = folder / "src" / file
        source = path.read_text()
        assert source.count(anchor) == 1, f"{file} no longer has {anchor!r} just once"
        path.write_text(source.replace(anchor, anchor + addition))

        # An edit that merely doesn't compile would show nothing.
        code, output = stet("check --fix", folder)
        if code != 0:
            assert "claim never uses" in output, output
            return True

        return stet("prove", folder)[0] != 0


missed = [name for name, edit in EDITS.items() if not is_refused(*edit)]
for name in missed:
    print(f"not caught: {name}")

print(f"{len(EDITS) - len(missed)} of {len(EDITS)} edits were caught")
sys.exit(1 if missed else 0)
