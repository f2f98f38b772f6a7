#!/usr/bin/env python3
# Checks that the server takes the seat of a player whose network goes dead, whatever their opponent
# does next. It needs Linux, and takes over three minutes:
#
#     stet build && PROGRAM=tmp/main PORT=9000 slow/vanish.py
import ctypes
import os
import socket
import struct
import subprocess
import time

PORT = int(os.environ["PORT"])
PATIENCE_SECONDS = 240
SO_ATTACH_FILTER = 26

# The lines that are typed before the guest vanishes, and what the host types afterward.
CASES = [
    ([], None),
    ([], "3"),
    ([("guest", "4")], "3"),
    ([("host", "3"), ("guest", "4")], None),
    ([("host", "4"), ("guest", "3")], "walk left"),
]


def read_until(client, text, deadline):
    seen = b""
    while text.encode() not in seen:
        client.settimeout(max(deadline - time.monotonic(), 0.01))
        try:
            more = client.recv(4096)
        except TimeoutError:
            return False
        assert more, f"the server hung up after: {seen}"
        seen += more
    return True


def say(client, line, reply=""):
    client.sendall(f"{line}\n".encode())
    assert read_until(client, reply, time.monotonic() + 10), f"no answer to {line}"
    time.sleep(0.3)  # Lets both players acknowledge what they were sent.


# The socket drops all that it's sent, and acknowledges none of it, as if its cable were pulled.
def vanish(client):
    drop_all = ctypes.create_string_buffer(struct.pack("HBBI", 6, 0, 0, 0))
    program = struct.pack("HP", 1, ctypes.addressof(drop_all))
    client.setsockopt(socket.SOL_SOCKET, SO_ATTACH_FILTER, program)


def abandoned_table(table, before, after):
    players = {name: socket.create_connection(("127.0.0.1", PORT)) for name in ["host", "guest"]}
    say(players["host"], "host eagle patio", f"'join {table}'")
    say(players["guest"], f"join {table}", "Your bid")
    for name, line in before:
        say(players[name], line)
    vanish(players["guest"])
    if after:
        say(players["host"], after)
    return players


command = [os.environ["PROGRAM"], "--listen", f"127.0.0.1:{PORT}"]
with subprocess.Popen(command, stdout=subprocess.PIPE) as server:
    try:
        assert server.stdout.readline(), "the server didn't start"
        tables = [abandoned_table(table, *case) for table, case in enumerate(CASES, 1)]
        deadline = time.monotonic() + PATIENCE_SECONDS
        stuck = [
            case
            for case, players in zip(CASES, tables)
            if not read_until(players["host"], "the gentle server takes that seat", deadline)
        ]
        assert not stuck, f"the host is still waiting in these cases: {stuck}"
    finally:
        server.terminate()
