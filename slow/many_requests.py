#!/usr/bin/env python3
# Writes many slow requests at once to a relay with a full record, and times every reply. It takes
# about two minutes. Run `stet build` first, or give the program's path in PROGRAM.
import os
import pathlib
import socket
import subprocess
import tempfile
import time

PROGRAM = os.environ.get("PROGRAM", pathlib.Path(__file__).resolve().parent.parent / "tmp/main")
TOKENS = "board:board-0123456789ab,spacecraft:spacecraft-0123456789ab"


class Client:
    def __init__(self, port, role):
        self.socket = socket.create_connection(("127.0.0.1", port), timeout=120)
        self.replies = self.socket.makefile()
        self.write(f"HELLO {role}-0123456789ab")
        assert self.hear().startswith(f"OK {role}")

    def write(self, request, times=1):
        self.socket.sendall(f"{request}\n".encode() * times)

    def hear(self):
        return self.replies.readline().rstrip("\n")


# Many connections send at once, so that they share the waits for the disk.
def fill_record(port):
    senders = [Client(port, "spacecraft") for _ in range(200)]
    assert all(sender.hear() == "CLOCK 0" for sender in senders)
    for _ in range(1_000):
        for sender in senders:
            sender.write("SEND 0 " + "a" * 671)
        assert all(sender.hear().startswith("OK spacecraft-") for sender in senders)


def time_burst(board, request, times, reply):
    last, longest = time.monotonic(), 0
    board.write(request, times)
    for number in range(1, times + 1):
        assert board.hear() == reply
        wait = time.monotonic() - last
        assert wait <= 10, f"reply {number} to {request} took {wait:.1f} s"
        last, longest = last + wait, max(longest, wait)

    print(f"{times} of {request}: the longest wait was {longest:.2f} s")


with tempfile.TemporaryDirectory() as folder:
    command = [PROGRAM, "--listen", "127.0.0.1:0", "--data", f"{folder}/data"]
    with subprocess.Popen(command, env={"TOKENS": TOKENS}, stdout=subprocess.PIPE) as relay:
        try:
            port = int(relay.stdout.readline().split(b":")[-1])
            board = Client(port, "board")
            board.write("LOAD\nTRAVEL 0 1\nRATE ground 0 1000000\nRATE spacecraft 0 1000000\nEND")
            assert board.hear() == "OK"
            fill_record(port)

            fault = "FAULT spacecraft overheat safe 1800 9 60"
            time_burst(board, fault, 150, "OK unheard missed=0 provisional")
            time_burst(board, "FIND spacecraft b", 1_000, "OK 0")
        finally:
            relay.kill()
