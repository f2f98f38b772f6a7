#!/usr/bin/env python3
# Checks what happens to a player whose network goes dead, whatever their opponent does next. The
# clock has to end the opponent's wait, and the server has to let go of the dead connection. It needs
# Linux, and takes about five minutes:
#
#     stet build && PROGRAM=tmp/main PORT=9000 slow/vanish.py
import ctypes
import socket
import struct
import time

from harness import OUT_OF_TIME, TAKEOVER, is_gone, is_open, running_server, say, start_match

CLOCK_SECONDS = 130
# A dead connection has 190 s from when it's first sent something, which may be the warning at 90 s.
OUTAGE_SECONDS = 90 + 240
SO_ATTACH_FILTER = 26

# The lines that are typed before the guest vanishes, what the host types afterward, and what the
# host is told in the end.
CASES = [
    ([], [], OUT_OF_TIME),
    ([], ["3"], TAKEOVER),
    ([("guest", "4")], ["3"], TAKEOVER),
    ([("host", "3"), ("guest", "4")], [], TAKEOVER),
    ([("host", "4"), ("guest", "3")], ["walk left", "3"], TAKEOVER),
]


def is_told_by(client, text, deadline):
    seen = b""
    while text not in seen:
        client.settimeout(max(deadline - time.monotonic(), 0.01))
        try:
            more = client.recv(4096)
        except TimeoutError:
            return False
        assert more, f"the server hung up after: {seen}"
        seen += more
    return True


# Lets both players acknowledge what they were sent.
def settle():
    time.sleep(0.3)


# The socket drops all that it's sent, and acknowledges none of it, as if its cable were pulled.
def vanish(client):
    drop_all = ctypes.create_string_buffer(struct.pack("HBBI", 6, 0, 0, 0))
    program = struct.pack("HP", 1, ctypes.addressof(drop_all))
    client.setsockopt(socket.SOL_SOCKET, SO_ATTACH_FILTER, program)


def abandoned_table(number, before, after):
    table = start_match(number, "patio")
    settle()
    for name, line in before:
        say(getattr(table, name), line)
        settle()
    vanish(table.guest)
    for line in after:
        say(table.host, line)
        settle()
    return table


with running_server():
    tables = [
        abandoned_table(number, before, after) for number, (before, after, _) in enumerate(CASES, 1)
    ]
    start = time.monotonic()
    assert all(is_open(table.guest) for table in tables), "a connection wasn't found"
    stuck = [
        case
        for case, table in zip(CASES, tables)
        if not is_told_by(table.host, case[2], start + CLOCK_SECONDS)
    ]
    assert not stuck, f"the host is still waiting in these cases: {stuck}"

    while held := [case for case, table in zip(CASES, tables) if not is_gone(table.guest)]:
        assert time.monotonic() < start + OUTAGE_SECONDS, f"still connected: {held}"
        time.sleep(1)
