#!/usr/bin/env python3
# Checks what happens to a player whose network goes dead, whatever their opponent does next. The
# clock has to end the opponent's wait, and the server has to let go of the dead connection. It needs
# Linux, and takes about five minutes:
#
#     stet build && PROGRAM=tmp/main PORT=9000 slow/vanish.py
import ctypes
import os
import socket
import struct
import subprocess
import time

PORT = int(os.environ["PORT"])
CLOCK_SECONDS = 130
# A dead connection has 190 s from when it's first sent something, which may be the warning at 90 s.
OUTAGE_SECONDS = 90 + 240
SO_ATTACH_FILTER = 26

TAKEOVER = "The lion ran out of time, and the gentle server takes that seat."
OUT_OF_TIME = "You ran out of time, and leave the table."

# The lines that are typed before the guest vanishes, what the host types afterward, and what the
# host is told in the end.
CASES = [
    ([], [], OUT_OF_TIME),
    ([], ["3"], TAKEOVER),
    ([("guest", "4")], ["3"], TAKEOVER),
    ([("host", "3"), ("guest", "4")], [], TAKEOVER),
    ([("host", "4"), ("guest", "3")], ["walk left", "3"], TAKEOVER),
]


def read_until(client, text, deadline):
    seen = b""
    while text.encode() not in seen:
        client.settimeout(max(deadline - time.monotonic(), 0.01))
        try:
            more = client.recv(4096)
        except TimeoutError:
            return False
        assert more, f"the server hung up after: {seen}"
        seen += more
    return True


def say(client, line, reply=""):
    client.sendall(f"{line}\n".encode())
    assert read_until(client, reply, time.monotonic() + 10), f"no answer to {line}"
    time.sleep(0.3)  # Lets both players acknowledge what they were sent.


# The socket drops all that it's sent, and acknowledges none of it, as if its cable were pulled.
def vanish(client):
    drop_all = ctypes.create_string_buffer(struct.pack("HBBI", 6, 0, 0, 0))
    program = struct.pack("HP", 1, ctypes.addressof(drop_all))
    client.setsockopt(socket.SOL_SOCKET, SO_ATTACH_FILTER, program)


def abandoned_table(table, before, after):
    players = {name: socket.create_connection(("127.0.0.1", PORT)) for name in ["host", "guest"]}
    say(players["host"], "host eagle patio", f"'join {table}'")
    say(players["guest"], f"join {table}", "Your bid")
    for name, line in before:
        say(players[name], line)
    vanish(players["guest"])
    for line in after:
        say(players["host"], line)
    return players


# Whether the server's end of this connection is still there.
def is_held(client):
    ends = f"0100007F:{PORT:04X} 0100007F:{client.getsockname()[1]:04X}"
    with open("/proc/net/tcp") as connections:
        return ends in connections.read()


command = [os.environ["PROGRAM"], "--listen", f"127.0.0.1:{PORT}"]
with subprocess.Popen(command, stdout=subprocess.PIPE) as server:
    try:
        assert server.stdout.readline(), "the server didn't start"
        tables = [
            abandoned_table(table, before, after)
            for table, (before, after, _) in enumerate(CASES, 1)
        ]
        start = time.monotonic()
        assert all(is_held(players["guest"]) for players in tables), "a connection wasn't found"
        stuck = [
            case
            for case, players in zip(CASES, tables)
            if not read_until(players["host"], case[2], start + CLOCK_SECONDS)
        ]
        assert not stuck, f"the host is still waiting in these cases: {stuck}"

        while held := [case for case, players in zip(CASES, tables) if is_held(players["guest"])]:
            assert time.monotonic() < start + OUTAGE_SECONDS, f"still connected: {held}"
            time.sleep(1)
    finally:
        server.terminate()
